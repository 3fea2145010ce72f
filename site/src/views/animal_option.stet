// The value of an option in a list of animals. It's the animal's id, and the one option that's for
// no animal, such as "Nobody", has a number that no id can be.
import ../rules/reindeer { Id }

const no_animal = -1

pub fn value_for(animal: Id?) -> Int { animal.map(id => Int(id)) else no_animal }

// A Size can't be negative, so `no_animal` comes back as none.
pub fn animal_in(value: Int) -> Id? { Size.of(value) }
