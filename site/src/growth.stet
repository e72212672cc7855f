// The formulas by which a stand's average tree grows. Diameters are in centimeters, heights in
// meters and timber in cubic meters.
import json { Json }
import math
import ./heights { oldest_age }

// The crowding line is Reineke's: the trees that fit on a hectare fall as this power of their
// diameter. It's set by saying how many fit at the reference diameter.
const crowding_power = 1.605
pub const reference_diameter = 25.0

// A tree with room thickens by this much in a year, even once it has stopped getting taller.
const steady_thickening = 0.25

// A trunk tapers, and so holds this share of the cylinder around it.
const form_factor = 0.48

pub type CrowdingLine = Int where 600 <= it <= 2000
pub type DieOff = Int where 2 <= it <= 50
pub type Thickening = Int where 10 <= it <= 25
pub type FelledSize = Int where 60 <= it <= 100
pub type UsableShare = Int where 40 <= it <= 100

pub data Assumptions {
  crowding_line: CrowdingLine = 1200,  // Trees per hectare, at the reference diameter.
  die_off: DieOff = 10,  // The percentage of the trees over the line that die in a year.
  thickening: Thickening = 17,  // Millimeters for each meter of new height, in a tree with room.
  felled_size: FelledSize = 80,  // The thinnest trees' diameter, as a percentage of the average.
  usable_share: UsableShare = 75,  // The percentage of a trunk that becomes timber.
}

pub Assumptions is Json

// Everything that growth depends on, apart from the thinnings.
pub data Site {
  planted: Size,
  hectares: F64,
  heights: List<F64>,
  assumptions: Assumptions,
  measured: Measured? = none,
} where heights.size == oldest_age + 1

// Some trees, with the diameter of the one whose cross section is average.
pub data Trees { count: Size, diameter: F64 }

// The living trees that were found at some age, in the whole stand.
pub data Measured { age: Int, trees: Trees } where age > 0 and trees.count > 0

pub fn Site.measured_at(self, age: Int) -> Trees? {
  measured = try @measured
  if measured.age == age { measured.trees } else { none }
}

pub fn Site.per_hectare(self, count: Int) -> F64 { F64(count) / @hectares }

// Returns the trees per hectare above which crowding starts killing trees of this diameter.
pub fn Site.line_at(self, diameter: F64) -> F64 {
  F64(@assumptions.crowding_line) * (reference_diameter / diameter).pow(crowding_power)
}

// Returns how many whole trees of this diameter fit in the stand. The last tree always has room.
pub fn Site.room_at(self, diameter: F64) -> Int {
  claim result >= 1

  (@line_at(diameter) * @hectares).to_int_clamped(low: 1)
}

// This is 1 on the crowding line.
pub fn Site.crowding(self, trees: Trees) -> F64 {
  @per_hectare(trees.count) / @line_at(trees.diameter)
}

// Returns next year's diameter. On the line, trees thicken a third as fast as in the open.
pub fn Site.thickened(self, trees: Trees, height_gain: F64) -> F64 {
  in_the_open = F64(@assumptions.thickening) / 10.0 * height_gain + steady_thickening
  trees.diameter + in_the_open / (1.0 + 2.0 * @crowding(trees).powi(2))
}

// Returns the diameters of the trees that a thinning fells, and of those that it leaves. It takes
// the thinnest first, so the more it takes, the nearer they are to the average. Between them, the
// two groups have the same cross section as the stand had.
pub fn Site.split_diameters(self, trees: Trees, felled: Int) -> (F64, F64) {
  share = F64(felled) / F64(trees.count)
  shortfall = 1.0 - F64(@assumptions.felled_size) / 100.0
  felled_ratio = 1.0 - shortfall * (1.0 - share)
  left_ratio = ((1.0 - share * felled_ratio.powi(2)) / (1.0 - share)).sqrt()
  (trees.diameter * felled_ratio, trees.diameter * left_ratio)
}

pub fn Site.timber(self, trees: Trees, height: F64) -> F64 {
  cross_section = math.pi * (trees.diameter / 200.0).powi(2)
  trunk = cross_section * height * form_factor
  F64(trees.count) * trunk * F64(@assumptions.usable_share) / 100.0
}

// Returns the height as a multiple of the diameter. Snow and wind snap trunks where it's high.
pub fn Trees.exact_slenderness(self, height: F64) -> F64 { height * 100.0 / @diameter }

// Flags go by this whole number, so that they always agree with what the page shows.
pub fn Trees.slenderness(self, height: F64) -> Int {
  @exact_slenderness(height).round().to_int_clamped()
}
