// Follows each press on a chart or a slider from start to end. It's heard in this order:
//
// 1. Here, by `prepare`, which notes what's under the pointer and finishes what's being typed.
// 2. By the view that was pressed, which calls `start_drag` if it changes the plan, and `hold` if
//    it's a slider or a timeline. Those views are `Handle`, `PathGrip`, `Slider` and `Timeline`.
// 3. By that view at each move. It asks `follow` where the pointer has gone, unless it's a slider,
//    which the browser moves. Then it previews a plan in planner.stet, or shows a year.
// 4. By that view as the pointer lifts, if it has anything left to do.
// 5. Here again, by `release`, which saves the drag, or by `abandon`, which drops it.
//
// planner.stet can drop a drag's draft sooner, as on Escape. The rest of that press does nothing.
import browser
import ./axes { Spot }
import ./dials { Dial }
import ./measures { Measure }
import ./plan { Plan }
import ./planner
import ./pointing { Knob, knob_under, spot_in, spot_under }

// A press that wobbles by fewer pixels than this is a click, and moves nothing.
const slack = 4.0

// The two halves of a double click or a double tap are this close.
const repeat_ms = 500.0
const repeat_pixels = 24.0

// What a press was aimed at: the plan that was drawn, the spot on its chart, and any knob there.
pub data Aim { plan: Plan, spot: Spot, knob: Knob? }

// What a pointer can hold. Every knob, the path and every slider change the one `draft`, so only
// one pointer at a time can drag any of them. A slider is also held by itself, since its press can
// outlast that draft. A timeline changes no plan, so Escape and Undo leave its press alone.
pub type Hold = draft | slider(Dial) | timeline(Measure)

data Press { down: PointerEvent, aim: Aim?, has_moved: Bool = false }

// This is none unless the latest press was on a chart.
pub var aim: Aim? = none

var held = Map<Hold, Press>()

pub live is_dragging = @held.has(:draft) and planner.has_draft

// Unless something is being dragged, the plan that's shown is the one that's saved.
tested claim @is_dragging or planner.current == planner.settled

// As a task, this hears a press before Stet itself finishes an entry for a mouse. An `on.mount`
// would be too late. With no `capture`, a release comes here after the view has heard it.
task listen {
  window.on_pointerdown(event => prepare(event), capture: true)
  window.on_pointerup(event => release(event.pointer_id))
  window.on_pointercancel(event => abandon(event.pointer_id), capture: true)
  window.on_lostpointercapture(event => abandon(event.pointer_id), capture: true)
  await until false
}

// Finishes an entry as Enter would. A browser only does that after a press, and not at all for a
// finger's drag. The entry may redraw the chart, so this first notes the aim.
fn prepare(event: browser.PointerEvent) {
  @aim = none
  target = event.target?.as<Element>() else return
  if target.closest(".area") is some(chart) {
    (x, y) = (event.client_x, event.client_y)
    knob = target.closest(".handle").map(top => knob_under(top, x, y))
    @aim = Aim { plan: planner.current, spot: spot_in(chart.id, x, y), knob }
  } else if not target.matches("input[type=range]") {
    return
  }

  if document.query_selector("input:focus:not([type=range])") is some(field) { field.blur() }
}

// On a Mac, a press with Control opens a menu, and is never reported as released.
fn can_hold(down: PointerEvent) -> Bool { down.button == 0 and not down.ctrl }

// This takes over from any earlier press on the same thing.
pub fn hold(thing: Hold, down: PointerEvent) {
  let_go(thing)
  if can_hold(down) { @held[thing] = Press { down, aim: @aim } }
}

// Returns false if it's not the main button, or if another pointer is dragging.
pub fn start_drag(down: PointerEvent) -> ignorable Bool {
  if not can_hold(down) or @is_dragging { return false }
  hold(:draft, down)
  planner.start_draft()
  true
}

pub fn is_held(thing: Hold) -> Bool {
  if thing is :draft { @is_dragging } else { @held.has(thing) }
}

pub fn is_held_by(thing: Hold, pointer_id: Int) -> Bool {
  is_held(thing) and @held[thing].down.id == pointer_id
}

pub fn aim_at(thing: Hold) -> Aim? { @held.get(thing)?.aim }

// Returns where this pointer has taken the thing on its chart, or none if that should stay put.
pub fn follow(thing: Hold, event: PointerEvent, chart: Str) -> Spot? {
  if not is_held_by(thing, event.id) { return none }
  if pixels_between(event, @held[thing].down) >= slack { @held[thing].has_moved = true }
  if not @held[thing].has_moved { return none }

  // A knob may have been pressed off center, and keeps that distance from the pointer.
  pointer = spot_under(event, chart)
  aimed = try aim_at(thing)
  knob = aimed.knob else return pointer
  Spot {
    x: pointer.x + (knob.middle.x - aimed.spot.x),
    y: pointer.y + (knob.middle.y - aimed.spot.y),
  }
}

pub fn let_go(thing: Hold) { _ = @held.swap_remove(thing) }

fn release(pointer_id: Int) {
  if is_held_by(:draft, pointer_id) { planner.settle(planner.current) }
  @held.retain((_, press) => press.down.id != pointer_id)
}

// A slider stays held, since the browser goes on sliding it.
fn abandon(pointer_id: Int) {
  if is_held_by(:draft, pointer_id) { planner.drop_draft() }
  @held.retain((thing, press) => press.down.id != pointer_id or thing is :slider(_))
}

// The browser doesn't say whether a pointer's press is the second of a double click.
pub fn is_repeat(down: PointerEvent, last: PointerEvent) -> Bool {
  down.time_stamp - last.time_stamp < repeat_ms and pixels_between(down, last) < repeat_pixels
}

fn pixels_between(a: PointerEvent, b: PointerEvent) -> F64 {
  (a.client_x - b.client_x).hypot(a.client_y - b.client_y)
}
