// Where numbers fall on a chart. Places are percentages of its drawing area, so they hold at any
// size. A chart is measured to follow a pointer (pointing.stet), and to fit labels (sheet.stet).

pub data Axis { low: F64, high: F64, ticks: List<F64>, is_log: Bool = false }

// Widens a range to round numbers, with at most `steps` even steps across the range itself.
pub fn Axis.linear(low: F64, high: F64, steps: Int) -> Axis {
  require low < high and steps > 0

  least_step = (high - low) / F64(steps)
  step = round_numbers([1.0, 2.0, 5.0], least_step, least_step * 10.0)[0]
  first = (low / step).floor().to_int_clamped()
  last = (high / step).ceil().to_int_clamped()
  ticks = List.filled_by(last - first + 1, i => F64(first + i) * step)
  Axis { low: F64(first) * step, high: F64(last) * step, ticks }
}

// An axis on which equal ratios have equal lengths. Its low end is widened to a round number.
pub fn Axis.log(low: F64, high: F64) -> Axis {
  require 0.0 < low < high

  digits = leading_digits(high / low)
  start = round_numbers(digits, low / 10.0, low).last() else low
  Axis { low: start, high, ticks: round_numbers(digits, start, high), is_log: true }
}

// The wider an axis's range, the fewer ticks it has room for between powers of ten.
fn leading_digits(ratio: F64) -> List<F64> {
  if ratio > 1000.0 { return [1.0] }
  if ratio > 20.0 { return [1.0, 2.0, 5.0] }
  [1.0, 1.5, 2.0, 3.0, 4.0, 5.0, 7.0]
}

// Returns each of the digits times each power of ten, from `low` to `high`.
fn round_numbers(digits: [F64], low: F64, high: F64) -> List<F64> {
  var numbers = List<F64>()
  for power in low.log10().floor().to_int_clamped()..=high.log10().ceil().to_int_clamped() {
    numbers += digits.map(digit => digit * 10.0.powi(power))
  }

  numbers.filter(number => low <= number <= high)
}

pub fn Axis.percent(self, value: F64) -> F64 {
  if @is_log { return 100.0 * (value / @low).ln() / (@high / @low).ln() }
  100.0 * (value - @low) / (@high - @low)
}

pub fn Axis.value(self, percent: F64) -> F64 {
  if @is_log { return @low * (@high / @low).pow(percent / 100.0) }
  @low + (@high - @low) * percent / 100.0
}

// A place on a chart, measured from its top left corner.
pub data Spot { x: F64, y: F64 }

pub fn Spot.is_inside(self) -> Bool { 0.0 <= @x <= 100.0 and 0.0 <= @y <= 100.0 }

pub fn Spot.kept_inside(self) -> Spot { Spot { x: @x.clamp(0.0, 100.0), y: @y.clamp(0.0, 100.0) } }

pub data Frame { x: Axis, y: Axis }

pub fn Frame.spot(self, x: F64, y: F64) -> Spot {
  Spot { x: @x.percent(x), y: 100.0 - @y.percent(y) }
}

pub fn Frame.values(self, spot: Spot) -> (F64, F64) { (@x.value(spot.x), @y.value(100.0 - spot.y)) }

// Writes spots as the points of an SVG polyline or polygon.
pub fn points(spots: [Spot]) -> Text {
  spots.map(spot => "{spot.x.to_fixed(2)},{spot.y.to_fixed(2)}").join(" ")
}
