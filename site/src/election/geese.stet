// Geese have right of way. Each family crosses the high street and back, all day long.
import shading { Vec2, sin }
import ../rules/flights { Family }
import ../town/plan { Plan }

// Anyone who lands this near a goose that's on the ground is bowled over.
pub const wingspan = 4

// The G key reaches this many spots.
pub const shooing_reach = 34

// Where the families cross, in laps.
const crossings: [F32; flights.families] = [0.07, 0.31, 0.68, 0.84]

// It's the same in the air as on foot.
pub fn whereabouts(streets: Plan, family: Family, seconds: F32) -> Vec2 {
  streets.route(crossings[family], aside: sin(seconds * 0.16 + F32(family) * 2) * 18)
}
