// The pipe's geometry. Lengths are whole millimeters, so that chainages are exact.

pub type Millimeters = Int where 0 <= it <= 10_000_000_000    // up to 10,000 km
pub type SquareMillimeters = Int where 1 <= it <= 20_000_000  // up to a bore of 5 m
pub type LitersPerSecond = Int where 1 <= it <= 2_000_000

const cubic_millimeters_per_liter = 1_000_000

// In millimeters a second. No pig or product goes faster than this.
pub const top_speed = 100_000

// A place where a pig's presence is known: the launcher or a signaler. A signaler that doesn't name
// pigs only trips: it records when something passed, but not what.
pub data Point { name: Text, chainage: Millimeters, names_pigs: Bool = true }

// `points` has the launcher and then the signalers, of which the last is at the receiver.
pub data Route { points: List<Point>, cross_section: SquareMillimeters }
  where points.size >= 2
    and every i in 1..points.size { points[i - 1].chainage < points[i].chainage }

// Returns how far this many liters push a pig, in millimeters, rounded down.
pub fn Route.distance_for(self, liters: i128) -> i128 {
  claim if liters >= 0 {
    result * @cross_section <= liters * 1_000_000 < (result + 1) * @cross_section
  }

  liters * cubic_millimeters_per_liter / @cross_section
}

// Returns the fewest liters that push a pig this many millimeters.
pub fn Route.volume_for(self, distance: Size) -> i128 {
  claim (result - 1) * 1_000_000 < distance * @cross_section <= result * 1_000_000

  (i128(distance) * @cross_section + cubic_millimeters_per_liter - 1) / cubic_millimeters_per_liter
}

// Returns the flow that would move a pig at the top speed.
pub fn Route.max_flow(self) -> LitersPerSecond { Int(@volume_for(top_speed)) }
