// The game's numbers as README.md and NOTES.md state them, for claims and plain models alone.
// They're written out again on purpose. If a claim used the constant of the code that it checks, a
// slip in that constant would change both, and still be proved. So the game's code mustn't use
// these.

// Volumes are in drops, of 0.05 ml each.
pub const bottle_drops = 5000      // 250 ml
pub const barrel_drops = 600_000   // 30 liters
pub const reserve_drops = 200_000  // The 10 liters that a standing order leaves in a barrel.

pub const bottles_per_rack = 200
pub const bottles_poured_per_season = 400
