// Where a search within the limits would like to go, and how firmly.

// There's an item for each tradable holding. To make the money add up, they all move away from
// their changes until one more unit of money would do as much harm in any of them. That harm is
// the *level*. So a holding with a steep slope stays at its bound, or untraded, while others move.
pub data Aim {
  changes: List<F64>,  // In value.
  slopes: List<F64>,   // The harm that one more unit of money does there.
  gives: List<F64>,    // How much money it takes to raise that by 1. They're above 0.
}

// Every holding gives way alike.
pub fn Aim.even(take changes: List<F64>) -> Aim {
  Aim { slopes: List.filled(changes.size, 0.0), gives: List.filled(changes.size, 1.0), changes }
}

pub fn Aim.with_more_give(self, factor: F64) -> Aim {
  Aim { ..self, gives: @gives.map(give => give * factor) }
}

pub inline fn Aim.change_at(self, i: Size, level: F64) -> F64 {
  @changes[i] + (level - @slopes[i]) * @gives[i]
}
