// The height growth curve: a few points that people set, and a smooth line through them.
import json { Json }

pub const oldest_age = 100
pub const point_ages: List<Int> = [10, 20, 40, 60, 80, oldest_age]
pub const point_count = 6
pub const seedling_meters = 0.3

pub const shortest = 10
pub const tallest = 500

pub type Decimeters = Int where shortest <= it <= tallest
pub type PointIndex = Int where 0 <= it < point_count

pub type HeightCurve { pub readonly points: List<Decimeters> }
  claim @points.size == point_count
  // Trees never get shorter.
  claim every i in 1..@points.size { @points[i - 1] <= @points[i] }

pub HeightCurve is Json

// Curves to start from, for ground of each quality.
pub table Ground | label: Str {
  poor           | "Poor"
  average        | "Average"
  rich           | "Rich"
}

pub fn HeightCurve.new(ground: Ground) -> HeightCurve {
  match ground {
    :poor => HeightCurve { points: [38, 82, 142, 182, 208, 225] }
    :average => HeightCurve { points: [55, 115, 195, 245, 278, 300] }
    :rich => HeightCurve { points: [72, 148, 248, 308, 348, 375] }
  }
}

// Moves one point, which pushes along any others that are in its way.
pub fn HeightCurve.with_point(self, index: PointIndex, height: Decimeters) -> HeightCurve {
  claim result.points[index] == height
  claim every i in 0..index { result.points[i] == min(@points[i], height) }
  claim every i in index + 1..point_count { result.points[i] == max(@points[i], height) }

  HeightCurve {
    points: List.filled_by(point_count, i => {
      if i < index {
        min(@points[i], height)
      } else if i > index {
        max(@points[i], height)
      } else {
        height
      }
    }),
  }
}

// Returns the height in meters at each age from 0 to the oldest.
pub fn HeightCurve.by_age(self) -> List<F64> {
  claim never panics
  claim result.size == oldest_age + 1

  var knots: List<Knot> = [Knot { age: 0, meters: seedling_meters }]
  for i, height in @points {
    knots.push(Knot { age: point_ages[i], meters: F64(height) / 10.0 })
  }

  var heights: List<F64> = [seedling_meters]
  for i in 1..knots.size {
    invariant heights.size == knots[i - 1].age + 1

    for age in knots[i - 1].age + 1..=knots[i].age { heights.push(between(knots, i - 1, age)) }
  }

  heights
}

data Knot { age: Int, meters: F64 }

fn rise_per_year(from: Knot, to: Knot) -> F64 { (to.meters - from.meters) / F64(to.age - from.age) }

// The harmonic mean of the slopes on either side is never more than twice the gentler one, which
// keeps the curve from overshooting a knot and then falling.
fn slope_at(knots: [Knot], index: Int) -> F64 {
  if index == 0 { return rise_per_year(knots[0], knots[1]) }
  before = rise_per_year(knots[index - 1], knots[index])
  if index == knots.size - 1 { return before }
  after = rise_per_year(knots[index], knots[index + 1])
  if before == 0.0 or after == 0.0 { 0.0 } else { 2.0 * before * after / (before + after) }
}

// Follows the cubic Hermite curve from one knot to the next.
fn between(knots: [Knot], index: Int, age: Int) -> F64 {
  (from, to) = (knots[index], knots[index + 1])
  years = F64(to.age - from.age)
  done = F64(age - from.age) / years
  left = 1.0 - done
  rise = (to.meters - from.meters) * done * done * (3.0 - 2.0 * done)
  bend = slope_at(knots, index) * left - slope_at(knots, index + 1) * done
  from.meters + rise + years * done * left * bend
}
