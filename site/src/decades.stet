// Time runs along the sawtooth's path, so every tenth year is marked on it.
import ./axes { Spot }
import ./labels { Extent, Labels, Side }
import ./sawtooth { Sawtooth }
import ./stand { Year }

// This follows the style sheet.
const decade_label = Extent { width: 2.4, height: 1.1 }
const under = Side { y: 0.4 }

pub data Decade { key age: Int, spot: Spot, has_label: Bool }

// A mark is left out if a knob would be in the way, and its label if another label would be.
pub fn decades(area: Extent, saw: Sawtooth, years: [Year], labels: Labels) -> List<Decade> {
  var taken = copy labels.taken
  var marks = List<Decade>()
  for age in 10..years.size - 1 by 10 {
    if years[age - 3..=age + 1].any(year => year.is_thinned()) { continue }
    spot = saw.spot(years[age].standing)
    label = area.patch(decade_label, spot, side: under)
    has_label = not taken.any(other => other.overlaps(label))
    if has_label { taken.push(label) }
    marks.push(Decade { age, spot, has_label })
  }

  marks
}
