// The plan that's on the page, and what follows from it. While something is being dragged, the
// page shows a draft, which either becomes the plan or is dropped. presses.stet follows the drag.
import storage
import extra/undo { History }
import ./plan { Plan }
import ./schedule { Schedule }

live saved = storage.slot("cedar-thinning-plan", Plan.example(), on.outside_change: start_afresh())
var history = History<Plan>.new()
var draft: Plan? = none

// Counts the plans that have come from a link or from "Start over".
pub var plans_opened = 0

// Counts those, and the ones from Undo, Redo or another tab. Whatever was typed and not taken was
// meant for the plan before, so every field starts over when this changes.
pub var plans_replaced = 0

pub live settled = @saved.value
pub live current = @draft else @settled
pub live age_today = @current.age_today()
pub live forecast = @current.forecast()

// The stand that the plan is compared with.
pub live baseline = @current.with_only_done_cuts().forecast()

pub live is_unreadable = @saved.is_unreadable
pub live has_draft = @draft is not none
pub live can_undo = @history.can_undo()
pub live can_redo = @history.can_redo()

pub fn start_draft() { @draft = @settled }

// Does nothing if the draft has been dropped.
pub fn preview(changed: Plan) {
  if @has_draft { @draft = changed }
}

// This also ends the drag, since what was held may no longer be there.
pub fn drop_draft() { @draft = none }

// Saves a plan, as one step that can be undone.
pub fn settle(take changed: Plan) {
  drop_draft()
  if changed == @settled { return }
  @history.record(@settled)
  @saved.set(changed)
}

pub fn open(take other: Plan) {
  settle(other)
  @plans_opened += 1
  @plans_replaced += 1
}

// In the middle of a drag, this takes back only the drag.
pub fn undo() {
  var restored = copy @settled
  if not @has_draft and @history.undo(edit restored) { restore(restored) }
  drop_draft()
}

pub fn redo() {
  var restored = copy @settled
  if @history.redo(edit restored) { restore(restored) }
  drop_draft()
}

fn restore(restored: Plan) {
  @saved.set(restored)
  @plans_replaced += 1
}

// Another tab has saved a plan, which an older draft or an undo would erase.
fn start_afresh() {
  drop_draft()
  @history.clear()
  @plans_replaced += 1
}

pub fn preview_schedule(schedule: Schedule) { preview(@current.with_schedule(schedule)) }

pub fn reschedule(schedule: Schedule) { settle(@current.with_schedule(schedule)) }
