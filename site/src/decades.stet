// Time runs along the sawtooth's path, so every tenth year is marked on it.
import ./axes { Spot }
import ./plan { Plan }
import ./sawtooth { Sawtooth }
import ./stand { Year }

// The smallest drawing area that has these marks, in rem. Labels that are apart there are apart on
// any larger one, so the chart needn't be measured.
const least_width = 29.0
const least_height = 26.0

// The part of the chart that a label takes up, with the spot that it's pinned to.
data Patch { left: F64, right: F64, top: F64, bottom: F64 }

// How far a label reaches from its spot, in rem. These follow the style sheets.
data Reach { left: F64 = 0.0, right: F64 = 0.0, up: F64 = 0.0, down: F64 = 0.0 }

const decade_label = Reach { left: 1.2, right: 0.8, down: 1.5 }
const today_label = Reach { left: 1.6, right: 1.6, up: 2.0 }
const harvest_tag = Reach { left: 9.5, right: 0.6, up: 0.7, down: 0.7 }

fn Reach.from(self, spot: Spot) -> Patch {
  Patch {
    left: spot.x - 100.0 * @left / least_width,
    right: spot.x + 100.0 * @right / least_width,
    top: spot.y - 100.0 * @up / least_height,
    bottom: spot.y + 100.0 * @down / least_height,
  }
}

fn Patch.overlaps(self, other: Patch) -> Bool {
  @left < other.right and other.left < @right and @top < other.bottom and other.top < @bottom
}

pub data Decade { key age: Int, spot: Spot, has_label: Bool }

// A mark is left out if a knob would be in the way, and its label if another label would be.
pub fn decades(saw: Sawtooth, plan: Plan, years: [Year]) -> List<Decade> {
  var taken = plan.schedule.cuts.map(cut => tag_of(saw, years[cut.age], plan.is_done(cut.age)))
  taken.push(harvest_tag.from(saw.harvest_spot(years[years.size - 1])))
  if plan.today is some(today) {
    taken.push(today_label.from(saw.spot(years[today.age].before_cut)))
  }

  var marks = List<Decade>()
  for age in 10..years.size - 1 by 10 {
    if years[age - 3..=age + 1].any(year => year.is_thinned()) { continue }
    spot = saw.spot(years[age].standing)
    label = decade_label.from(spot)
    has_label = not taken.any(other => other.overlaps(label))
    if has_label { taken.push(label) }
    marks.push(Decade { age, spot, has_label })
  }

  marks
}

fn tag_of(saw: Sawtooth, year: Year, is_done: Bool) -> Patch {
  length = if is_done { 7.8 } else { 5.8 }
  reach = if saw.is_near_left(year, is_done) {
    Reach { right: length, down: 1.8 }
  } else {
    Reach { left: length, down: 1.8 }
  }

  reach.from(saw.spot(year.standing))
}
