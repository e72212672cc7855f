// A sample plot, and the number of planted trees that it stands for.
import json { Json }

const square_meters_per_hectare = 10_000

// The growth model is only meant for plantings between these densities, in trees per hectare.
pub const sparsest = 500
pub const densest = 12_000

pub type PlotCount = Int where 1 <= it <= 5000
pub type PlotArea = Int where 10 <= it <= 10_000
pub type Hundredths = Decimal(2)
pub type Hectares = Hundredths where 0.01 <= it <= 1000

// What someone entered, which may not make sense as a whole.
pub data Survey { count: PlotCount, square_meters: PlotArea, hectares: Hectares }
pub Survey is Json

pub type Problem = too_sparse | too_dense | larger_than_stand

// A hundredth of a hectare is 100 m².
fn Survey.stand_square_meters(self) -> Int { @hectares.units * 100 }

pub fn Survey.problem(self) -> Problem? {
  scaled_count = @count * square_meters_per_hectare
  if scaled_count < sparsest * @square_meters { return :too_sparse }
  if scaled_count > densest * @square_meters { return :too_dense }
  if @square_meters > @stand_square_meters() { return :larger_than_stand }
  none
}

pub type Plot = Survey where it.problem() is none

pub fn planted(plot: Plot) -> Int {
  // It's the nearest whole number of trees, and there are always some.
  spec error = result * plot.square_meters - plot.count * plot.hectares.units * 100
  claim -plot.square_meters <= 2 * error <= plot.square_meters
  claim result >= 1

  scaled_up(plot, plot.count)
}

// Scales a count in the plot up to the whole stand.
pub fn scaled_up(plot: Plot, count: PlotCount) -> Int {
  spec error = result * plot.square_meters - count * plot.hectares.units * 100
  claim -plot.square_meters <= 2 * error <= plot.square_meters
  claim result >= 1

  (2 * count * plot.stand_square_meters() + plot.square_meters) / (2 * plot.square_meters)
}

pub fn Survey.stand_area(self) -> F64 { F64(@hectares.units) / 100.0 }
