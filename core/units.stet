// The small types that every part of the package shares.

// A time, or a length of time, in whatever unit the caller counts. Any two add up to an Int.
pub type Ticks = Int where 0 <= it < 1 << 62

// A group's share is its weight over the total weight of the active groups. The upper limit keeps
// the cost of a tick precise (see `full_tick` in ledger.stet).
pub type Weight = Int where 1 <= it <= 1_000_000

// A writer holds the lock alone, and readers may overlap.
pub type Mode = write | read
