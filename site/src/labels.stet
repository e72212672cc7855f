// Chooses where the knobs' tags and "Today" go on the sawtooth.
import ./plan { Plan }
import ./sawtooth { Anchors }
import ./sheet { Extent, Label, Patch, Sheet, Side }

// These sizes in rem are copied from the style sheets, with a little to spare for a wide font, so
// change them together. The tags' are in cut_handles.css, today's are in sawtooth_chart.css, and
// the knob's is in handle.css.
const cut_tag = Extent { width: 5.4, height: 1.35 }
const done_tag = Extent { width: 7.4, height: 1.35 }
const harvest_tag = Extent { width: 8.5, height: 1.35 }
const today_label = Extent { width: 3.2, height: 1.15 }
const today_dot = Extent { width: 1.2, height: 1.2 }
const knob = Extent { width: 2.0, height: 2.0 }

// The sides to try, best first. The path runs down to the right, so there's most room under it.
const cut_sides: List<Side> = [
  Side { x: -0.45, y: 0.65 }, Side { x: 0.45, y: 0.65 }, Side { x: -1.0 }, Side { y: 1.0 },
  Side { x: 0.45, y: -0.65 }, Side { y: -1.0 }, Side { x: -0.45, y: -0.65 }, Side { x: 1.0 },
]

const harvest_sides = [Side { x: -1.0 }, Side { x: 1.0 }] + cut_sides

// "Today" is never left out, so it goes as far from its dot as it has to.
const today_sides: List<Side> = [0.7, 1.1, 1.6, 2.2, 3.0, 4.0, 5.5].flat_map(far => [
  Side { y: -far }, Side { x: far }, Side { x: far, y: -far }, Side { x: -far }, Side { y: far },
  Side { x: -far, y: -far }, Side { x: -far, y: far }, Side { x: far, y: far },
])

// `sheet` has the patches of those that have room, and of today's dot.
pub data Labels { today: Label?, harvest: Label, cuts: List<Label>, sheet: Sheet }

// "Today" has the first pick, and then the knobs from last to first, so done cuts give way.
pub fn place_labels(take sheet: Sheet, anchors: Anchors, plan: Plan) -> Labels {
  knobs = (anchors.cuts + [anchors.harvest]).map(spot => sheet.patch(knob, spot))

  var today: Label? = none
  if anchors.today is some(spot) {
    sheet.take_if_free(sheet.patch(today_dot, spot))
    today = sheet.place(today_label, spot, today_sides, knobs)
  }

  cuts = plan.schedule.cuts
  harvest = sheet.place(harvest_tag, anchors.harvest, harvest_sides, all_but(knobs, cuts.size))
  var tags = List<Label>()
  for index in reverse 0..cuts.size {
    size = if plan.is_done(cuts[index].age) { done_tag } else { cut_tag }
    tags.push(sheet.place(size, anchors.cuts[index], cut_sides, all_but(knobs, index)))
  }

  Labels { today, harvest, cuts: tags.reversed(), sheet }
}

// Every side of a tag is clear of its own knob, so only the others can be in its way.
fn all_but(knobs: [Patch], own: Size) -> List<Patch> { knobs[..own] + knobs[own + 1..] }
