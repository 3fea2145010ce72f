// What would be lost if the herd were replaced.
import ./rules/steps { Scene }
import ./rules/wall { Shed, Wall }
import ./saves

// Once a save has failed, the herd on the screen and the one that's saved go their own ways, and
// replacing the herd erases both.
pub data Stake {
  scene: Scene?,
  // The antlers that are in the save, and not on the screen.
  unseen: List<Shed>,
  // The save, if it can't be read.
  unreadable: Text?,
}

pub fn Stake.of(scene: Scene?, saved: Text?) -> Stake {
  text = saved else return Stake { scene, unseen: [], unreadable: none }
  herd = saves.read_herd(text) else return Stake { scene, unseen: [], unreadable: text }
  Stake { scene, unseen: (scene?.wall else Wall()).lacks(herd.wall.sheds), unreadable: none }
}

// Whether the same herd and the same antlers are at stake, whatever the date.
pub fn Stake.is_like(self, other: Stake) -> Bool {
  (@scene?.seed, @scene?.wall) == (other.scene?.seed, other.scene?.wall)
    and (@unseen, @unreadable) == (other.unseen, other.unreadable)
}
