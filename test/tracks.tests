// Tracks that several of these test files use.

import ../src/helpers { path }
import ../src/route { Stop }

pub const walk = path([(0, 0), (10, 0), (10, 5)])
pub const lake = [Stop { at: 1, name: "lake" }]

pub const peak = path([(0, 0), (100, 240), (200, 400), (300, 290), (400, 0)])
