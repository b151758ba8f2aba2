// The student's order that the sender slow down, partway through a run.
import ./settings { largest_window }

pub type Tick = Int where it >= 0
pub type NarrowSize = Int where 1 <= it < largest_window

pub data Narrowing { tick: Tick, size: NarrowSize }
