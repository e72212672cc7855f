// Time runs along the sawtooth's path, so every tenth year is marked on it.
import ./axes { Spot }
import ./sawtooth { Sawtooth }
import ./sheet { Extent, Sheet, Side }
import ./stand { Year }

// This is copied from `.decade span` in sawtooth_chart.css, so change them together.
const decade_label = Extent { width: 2.4, height: 1.1 }
const under = Side { y: 0.4 }

// The path goes on from a thinning's knob, which would crowd a mark in the next few years. A mark
// in the year before is at the top of the tooth, and its label would hang across the drop.
const years_after_a_cut = 3
const years_before_a_cut = 1

pub data Decade { key age: Int, spot: Spot, has_label: Bool }

// A mark is left out if it's near a thinning, and its label if another has taken that room.
pub fn decades(take labeled: Sheet, saw: Sawtooth, years: [Year]) -> List<Decade> {
  var marks = List<Decade>()
  for age in 10..years.size - 1 by 10 {
    nearby = years[age - years_after_a_cut..=age + years_before_a_cut]
    if nearby.any(year => year.is_thinned()) { continue }
    spot = saw.spot(years[age].standing)
    has_label = labeled.take_if_free(labeled.patch(decade_label, spot, side: under))
    marks.push(Decade { age, spot, has_label })
  }

  marks
}
