// The one way to change anything that bears on who gets which part.
import error
import server/db { Tx }
import ./access { Turn }

// Such changes take turns, so what `make` reads is still true when it's saved.
pub fn change<T: Owned>(edit tx: Tx, make: fn(edit Tx, Turn) -> T fails error.Error) -> T {
  turn = access.take_turn(edit tx)
  make(edit tx, turn)
}
