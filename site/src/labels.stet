// Finds room on the sawtooth for the knobs' tags and for "Today". Lengths are in rem, and places
// are measured from the top left corner of the drawing area.
import ./axes { Spot }
import ./plan { Plan }
import ./sawtooth { Sawtooth }
import ./stand { Year }

pub data Extent { width: F64, height: F64 }

// These follow the style sheets, with a little to spare for a wide font.
const cut_tag = Extent { width: 5.4, height: 1.35 }
const done_tag = Extent { width: 7.4, height: 1.35 }
const harvest_tag = Extent { width: 8.5, height: 1.35 }
const today_label = Extent { width: 3.2, height: 1.15 }
const today_dot = Extent { width: 1.2, height: 1.2 }
const knob = Extent { width: 2.0, height: 2.0 }

// How far a label's nearest edges are from its spot, to the right and down. Zero centers it.
pub data Side { x: F64 = 0.0, y: F64 = 0.0 }

// The sides to try, best first. The path runs down to the right, so there's most room under it.
const cut_sides: List<Side> = [
  Side { x: -0.45, y: 0.65 }, Side { x: 0.45, y: 0.65 }, Side { x: -1.0 }, Side { y: 1.0 },
  Side { x: 0.45, y: -0.65 }, Side { y: -1.0 }, Side { x: -0.45, y: -0.65 }, Side { x: 1.0 },
]

const harvest_sides = [Side { x: -1.0 }, Side { x: 1.0 }] + cut_sides

// "Today" is never left out, so it goes as far from its dot as it has to.
const today_sides: List<Side> = [0.7, 1.1, 1.6, 2.2, 3.0, 4.0, 5.5].flat_map(far => [
  Side { y: -far }, Side { x: far }, Side { x: far, y: -far }, Side { x: -far }, Side { y: far },
  Side { x: -far, y: -far }, Side { x: -far, y: far }, Side { x: far, y: far },
])

pub data Patch { left: F64, top: F64, size: Extent }

pub fn Patch.overlaps(self, other: Patch) -> Bool {
  @left < other.left + other.size.width
    and other.left < @left + @size.width
    and @top < other.top + other.size.height
    and other.top < @top + @size.height
}

// The part of a drawing area that something takes up, on one side of a spot.
pub fn Extent.patch(self, size: Extent, spot: Spot, side: Side = Side {}) -> Patch {
  Patch {
    left: @width * spot.x / 100.0 + side.x - size.width * share_before(side.x),
    top: @height * spot.y / 100.0 + side.y - size.height * share_before(side.y),
    size,
  }
}

// How much of a label is to the left of where its side leads to, or above it.
pub fn share_before(offset: F64) -> F64 {
  if offset < 0.0 { 1.0 } else if offset > 0.0 { 0.0 } else { 0.5 }
}

// A label may stick out of the drawing area a little, and is still in the panel.
fn Extent.holds(self, patch: Patch) -> Bool {
  -1.2 <= patch.left
    and patch.left + patch.size.width <= @width + 1.5
    and -0.6 <= patch.top
    and patch.top + patch.size.height <= @height + 0.25
}

// One that has no room still has a side, where it covers least.
pub data Label { side: Side, has_room: Bool }

// A chart's drawing area, and what's on it so far.
data Sheet { area: Extent, knobs: List<Spot>, taken: List<Patch> = [] }

// Every side of a tag is clear of its own knob, whose index is `own`.
fn Sheet.place(edit self, size: Extent, spot: Spot, sides: [Side], own: Int? = none) -> Label {
  var in_the_way = copy @taken
  for index, other in @knobs {
    if index != own { in_the_way.push(@area.patch(knob, other)) }
  }

  inside = sides.filter(side => @area.holds(@area.patch(size, spot, side: side)))
  side = inside.min_by(side => {
    patch = @area.patch(size, spot, side: side)
    in_the_way.count(other => other.overlaps(patch))
  }) else sides[0]

  patch = @area.patch(size, spot, side: side)
  has_room = @area.holds(patch) and not in_the_way.any(other => other.overlaps(patch))
  if has_room { @taken.push(patch) }
  Label { side, has_room }
}

// `taken` has the patches of those that have room, and of today's dot.
pub data Labels { today: Label?, harvest: Label, cuts: List<Label>, taken: List<Patch> }

// "Today" has the first pick, and then the knobs from last to first, so done cuts give way.
pub fn place_labels(area: Extent, saw: Sawtooth, plan: Plan, years: [Year]) -> Labels {
  cuts = plan.schedule.cuts
  var knobs = cuts.map(cut => saw.spot(years[cut.age].standing).kept_inside())
  knobs.push(saw.harvest_spot(years[years.size - 1]).kept_inside())
  var sheet = Sheet { area, knobs: copy knobs }

  var today: Label? = none
  if plan.age_today() is some(age) {
    spot = saw.spot(years[age].before_cut)
    sheet.taken.push(area.patch(today_dot, spot))
    today = sheet.place(today_label, spot, today_sides)
  }

  harvest = sheet.place(harvest_tag, knobs[cuts.size], harvest_sides, own: cuts.size)
  var tags = List<Label>()
  for index in reverse 0..cuts.size {
    size = if plan.is_done(cuts[index].age) { done_tag } else { cut_tag }
    tags.push(sheet.place(size, knobs[index], cut_sides, own: index))
  }

  Labels { today, harvest, cuts: tags.reversed(), taken: sheet.taken }
}
