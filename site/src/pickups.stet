// What the player has picked up, and is choosing a hook for.
import ./changes { copy_burden, hooks_for, with_copy, with_piece }
import ./mobile { Mobile }
import ./pieces { Hook, Kind, new_piece }

// A copy is of the piece at that position, with all that hangs from it.
pub type Pickup = from_tray(Kind) | copy_of(Int)

pub fn Pickup.burden(self, mobile: Mobile) -> Int {
  match self {
    :from_tray(kind) => kind.burden()
    :copy_of(top) => copy_burden(mobile, top)
  }
}

pub fn Pickup.hooks(self, mobile: Mobile) -> List<Hook> {
  match self {
    :from_tray(kind) => hooks_for(mobile, kind)
    :copy_of(_) => mobile.free_hooks()
  }
}

pub fn Pickup.hung_on(self, mobile: Mobile, hook: Hook) -> Mobile {
  match self {
    :from_tray(kind) => with_piece(mobile, new_piece(kind, hook))
    :copy_of(top) => with_copy(mobile, top, hook)
  }
}
