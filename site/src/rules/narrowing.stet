// The student's order that the sender slow down, partway through a run.
import ./settings { largest_window }

pub type NarrowSize = Int where 1 <= it < largest_window

// An address may give a tick that no run reaches, and that's too large for a Size.
pub data Narrowing { tick: Int where it >= 0, size: NarrowSize }
