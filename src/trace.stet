// What was measured while a program ran.

// Linux reports processor time in hundredths of a second, whatever its own timer does.
pub const nanos_per_tick = 10_000_000

// The limit is nearly three centuries, and lets any total be counted in nanoseconds.
pub type Ticks = Int where 0 <= it <= 900_000_000_000

// Where the program was in its input. It's unclear if several readers were moving at once, or if
// the system hid the program's files.
pub type Position = closed | unclear | at(Size)

// `ticks` and `elapsed_ms` count from when the watch began. `memory` is resident bytes.
pub data Sample { elapsed_ms: Size, ticks: Ticks, position: Position, memory: Size }

pub type Samples = List<Sample> where every i in 1..it.size { it[i - 1].ticks <= it[i].ticks }
