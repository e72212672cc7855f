import random { Rng }
import test_tabs { BoundingBox, BrowserTab, css }
import ./helpers {
  Age, Entries, aged, cut_every_year, cuts_shown, enter, example_cuts, example_with, finger,
  measured, middle, mouse, open_plan, place_of_year, saved_plan, store_plan,
}
import ./plan { Plan }
import ./sawtooth { Sawtooth }
import ./schedule { Cut, Percent, Schedule }

with test_tabs

const any_label = "#sawtooth :is(.tag, .today span)"

// A knob's dot is drawn within this many pixels of its middle.
const knob_radius = 10.0

fn holds(outer: BoundingBox, inner: BoundingBox) -> Bool {
  outer.x <= inner.x
    and inner.x + inner.width <= outer.x + outer.width
    and outer.y <= inner.y
    and inner.y + inner.height <= outer.y + outer.height
}

// How far a box is from the middle of a knob.
fn gap(box: BoundingBox, knob: BoundingBox) -> F64 {
  (x, y) = middle(knob)
  (x - x.clamp(box.x, box.x + box.width)).hypot(y - y.clamp(box.y, box.y + box.height))
}

fn boxes(tab: BrowserTab, selector: Str) -> List<BoundingBox> {
  if tab.is_visible(css(selector)) { tab.bounding_boxes(css(selector)) } else { [] }
}

// Expects each label that shows to be in the panel, and clear of the rest, the knobs and the dot.
fn expect_readable(tab: BrowserTab) {
  panel = tab.bounding_box(css(".panel.sawtooth"))
  (labels, knobs) = (boxes(tab, any_label), boxes(tab, "#sawtooth .handle"))
  dots = boxes(tab, "#sawtooth .today")
  for i, label in labels {
    expect holds(panel, label)
    expect not (labels[..i] + dots).any(other => other.overlaps(label))
    expect knobs.all(knob => gap(label, knob) >= knob_radius)
  }
}

test "on a phone, the last thinning's tag and the final harvest's can both be read" {
  cuts = example_with([(16, 30), (18, 40), (20, 30), (30, 30), (48, 30), (49, 30)])
  tab = open_plan(cuts, pointer: finger)
  expect cuts_shown(tab).has("49 yr −30%")
  expect tab.texts(css(".harvest .tag")) == ["Final harvest 60 yr"]
  expect_readable(tab)
}

test "no knob covers \"Today\", and no tag covers its dot" {
  cuts = example_with([(16, 30), (17, 30), (29, 20), (30, 45), (45, 25)])
  tab = open_plan(measured(cuts, 30, 11, 22.0), pointer: mouse)
  expect tab.texts(css("#sawtooth .today")) == ["Today"]
  expect_readable(tab)
}

test "the final harvest's tag stays in the panel when its knob is at the left edge" {
  tab = open_plan(measured(Plan.example(), 60, 7, 1.0), pointer: mouse)
  expect tab.texts(css(".harvest .tag")) == ["Final harvest 60 yr"]
  expect_readable(tab)
}

test "the example shows all four tags, on a laptop and on a phone" {
  tab = open_plan(Plan.example(), pointer: each(mouse, finger))
  expect tab.texts(css(".tag")) == example_cuts + ["Final harvest 60 yr"]
  expect_readable(tab)
}

// The cuts come in bunches, and today is often among them.
fn crowded_plan(edit dice: Rng) -> Plan {
  var schedule = Schedule(dice.between(20, 100)), age = 5
  for _ in 0..dice.below(9) {
    age = if dice.chance(0.5) { age + dice.between(1, 2) } else { dice.between(5, 70) }
    percent = if dice.chance(0.3) { dice.between(1, 5) } else { dice.between(1, 80) }
    schedule = schedule.with_cut(Cut { age, percent })
  }

  plan = Plan.example().with_schedule(schedule)
  today = if dice.chance(0.6) { age + dice.below(2) } else { dice.between(5, 100) }
  match dice.below(4) {
    0 => plan
    1 => aged(plan, today)
    2 => measured(plan, today, dice.between(1, 30), 22.0)
    else => measured(plan, today, dice.between(1, 30), if dice.chance(0.5) { 1.0 } else { 100.0 })
  }
}

test "in any plan, every label can be read, and a tag that had no room shows with the focus" {
  set_time_limit(120s)
  (width, height) = each((320, 640), (390, 900), (930, 700), (1366, 768), (1920, 1200))
  tab = open_plan(Plan.example(), pointer: mouse)
  tab.resize(width, height)
  var dice = random.new(width)
  for _ in 0..20 {
    plan = crowded_plan(edit dice)
    tab.focus("Copy link")
    store_plan(tab, plan)
    expect_readable(tab)
    expect tab.is_visible(css("#sawtooth .today span")) == (plan.today is not none)

    names = List.filled_by(plan.schedule.cuts.size, i => "#cut-{i}") + ["#final-harvest"]
    for name in names.filter(knob => not tab.is_visible(css("{knob} .tag"))) {
      // Some other knob or today's dot has to be near enough to have taken the room.
      knob = tab.bounding_box(css(name))
      expect boxes(tab, "#sawtooth :is(.handle, .today):not({name})")
        .any(other => { gap(other, knob) < 120.0 })

      tab.focus(css(name))
      expect holds(tab.bounding_box(css(".panel.sawtooth")), tab.bounding_box(css("{name} .tag")))
    }
  }
}

test "a knob with no room for its tag keeps its warnings, and shows the tag while it's pointed at" {
  tab = open_plan(example_with(List.filled_by(20, i => (16 + i, 1))), pointer: mouse)
  tab.type("Heaviest thinning", "10")
  enter(tab, "Thinning 9 share", "11")
  expect not cuts_shown(tab).has("24 yr −11%") and tab.is_visible(css("#cut-8.heavy.too-close"))
  tab.hover(css("h1"))
  mouse.move(tab, "#sawtooth", place_of_year(saved_plan(tab) else panic("a plan was stored"), 24))
  expect cuts_shown(tab).has("24 yr −11%")
  tab.hover(css("h1"))
  expect not cuts_shown(tab).has("24 yr −11%")
}

// The chart on the narrowest phone.
fn labels_of(plan: Plan) -> Labels {
  forecast = plan.forecast()
  anchors = Sawtooth.of(forecast).anchors(plan, forecast.years)
  place_labels(Sheet { width: 13.3, height: 17.0 }, anchors, plan)
}

test "\"Today\" finds room in any plan" (entries: Entries) {
  expect labels_of(entries.plan()).today?.has_room != false
}

test "\"Today\" finds room beside a thinning in every year" (age: Age, percent: Percent) {
  plan = Plan.example().with_schedule(cut_every_year(percent))
  expect labels_of(aged(plan, age)).today?.has_room == true
}
