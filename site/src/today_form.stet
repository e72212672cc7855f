// The form for the stand as it is today. Its fields hold text, since a blank one means something
// that a bad one doesn't.
import ./heights { oldest_age }
import ./planner
import ./today { AgeToday, Today, youngest_today }

pub view TodayForm() {
  live in_use = planner.current.today
  var age = ""
  var complaint = ""

  task follow_the_plan {
    restart on @in_use, planner.plans_opened

    @age = @in_use.map(today => "{today.age}") else ""
    @complaint = ""
  }

  // Puts the entries in the plan, or else returns what's wrong with them.
  fn submit() -> Text? {
    var today: Today? = none
    if not @age.is_blank() {
      today = Today {
        age: AgeToday.of(@age.trim().to_int() else 0)
          else return "Give the age as a whole number, from {youngest_today} to {oldest_age}.",
      }
    }

    planner.settle(planner.current.with_today(today))
    none
  }

  <form class="today-fields" on.change={@complaint = submit() else ""}>
    <label>"Age today" <input inputmode="numeric" value={edit @age}/></label>
  </form>
  <div class="answer">
    if @complaint.is_empty() {
      <p class="note">"Thinnings before this age count as done."</p>
    } else {
      <p class="complaint" role="alert">"{@complaint} The plan hasn't changed."</p>
    }
  </div>
}
