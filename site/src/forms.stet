// What the forms for the plot count and the stand today have in common. Each keeps what's been
// typed until that makes sense as a whole, since the way from one good entry to another may pass
// through a bad one.
import ./planner
import ./plot_form
import ./today_form

// `reassurance` follows any complaint.
pub table Form | reassurance: Str {
  plot         | "The last good count is still in use."
  today        | "The plan hasn't changed."
}

// What's wrong with each form whose entries were refused.
var complaints = Map<Form, Text>()

// No more trees can live than were planted, so either form may refuse a count because of the
// other's. That count waits in its field, and is tried again after each entry in the other form.
fn finish_entry(kind: Form) {
  submit(kind)
  other: Form = if kind is :plot { :today } else { :plot }
  if @complaints.has(other) { submit(other) }
}

fn submit(kind: Form) {
  problem = match kind {
    :plot => plot_form.submit()
    :today => today_form.submit()
  }

  if problem is some(text) { @complaints[kind] = text } else { withdraw_complaint(kind) }
}

fn withdraw_complaint(kind: Form) { _ = @complaints.swap_remove(kind) }

// `in_use` is the form's part of the plan, which `on.reset` should put in the fields. The children
// show under the fields, unless there's a complaint.
pub view EntryForm<T: Copy + Equal + Owned>(
  kind: Form,
  in_use: T,
  on.reset,
  fields: view(),
  children: view(),
  ...form,
) {
  task follow_the_plan {
    restart on in_use, planner.plans_replaced

    on.reset()
    withdraw_complaint(kind)
  }

  <form on.change={finish_entry(kind)} ...>fields()</form>
  <Answer>
    if @complaints.get(kind) is some(complaint) {
      <p class="complaint" role="alert">"{complaint} {kind.reassurance}"</p>
    } else {
      children()
    }
  </Answer>
}

pub view Answer(children: view()) {
  <div class="answer">children()</div>
}
