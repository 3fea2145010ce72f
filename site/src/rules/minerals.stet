// Where a week's minerals come from, and where they go. Every amount is in grams.

pub type Grams = Int where it >= 0

// No animal eats this much in a week, so a saved antler that grew faster has been damaged.
pub const most_in_a_week = 1000

// What one animal takes in during one week, and what its body claims first.
pub data Budget {
  grazing: Grams,
  lick: Grams = 0,
  body: Grams,
  milk: Grams = 0,
  insects: Grams = 0,
  fretting: Grams = 0,
}

pub fn Budget.eaten(self) -> Grams { @grazing + @lick }

pub fn Budget.needed(self) -> Grams { @body + @milk + @insects + @fretting }

// What's left for the antlers.
pub fn Budget.spare(self) -> Grams {
  claim result == max(0, @grazing + @lick - @body - @milk - @insects - @fretting)

  // The antlers never take anything that the body needs.
  claim result == 0 or @eaten() - result >= @needed()

  if @eaten() > @needed() { @eaten() - @needed() } else { 0 }
}

// Divides `minerals` among tips, in proportion to how hard each one pulls.
pub fn share(minerals: Grams, pulls: [Size]) -> List<Grams> {
  require pulls.sum() > 0
  claim result.size == pulls.size and result.sum() == minerals
  claim every tip in 0..pulls.size { pulls[tip] > 0 or result[tip] == 0 }
  claim every grams in result { grams <= minerals }

  whole: Int = pulls.sum(pull => Int(pull))
  var shares = List<Grams>()

  // What rounding holds back from one tip is carried to the next, so that no gram is lost.
  var carried = 0
  for tip, pull in pulls {
    invariant 0 <= carried < whole
    invariant shares.sum() * whole + carried == minerals * pulls[..tip].sum()

    due = minerals * pull + carried
    shares.push(due / whole)
    carried = due % whole
  }

  shares
}
