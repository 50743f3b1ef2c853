// The guide's walks and the ways home with seed 7, which most examples use.

const left = "turns left"
const right = "turns right"
const step = "steps forward"

// The walks are in the guide's own words. The second try comes after giving up the first.
pub const first_walk: List<Text> = [right, step, left, step, left, step, right, step, left, step]
pub const first_walk_back: List<Text> = [right, right, step, right, step, step, left, step]
pub const second_try_walk: List<Text> = [right, step, right, step, right, step, step, right, step]

// These keys take a shortest way home from where the guide leaves.
pub const round_1_home = "ddwdwwaw"
pub const second_try_home = "ddwawawdw"
pub const round_2_home = "ddwwawawww"
pub const round_3_home = "ddwdwdwdwawdwdwaw"

// This takes 6 steps where 4 would do.
pub const round_1_detour = "ddwswdwwaw"
