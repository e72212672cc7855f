// Lists the timber from each cut. The schedule can be typed here as well as dragged on the chart.
import icons { Icon }
import extra/data_table { column }
import widgets/toasts
import ./heights { oldest_age }
import ./ledger { Harvest, harvests }
import ./planner
import ./schedule { Cut, heaviest_cut, lightest_cut }
import ./words { tenths, trees }

live timetable = planner.current.schedule

pub view HarvestTable() {
  live columns = [
    column("name", "Cut", width: 200, has_data: false),
    column("age", "Age", sortable: false),
    column("percent", "Share (%)", sortable: false),
    column("trees", "Trees felled", sortable: false),
    column("diameter", "Trunks (cm)", sortable: false),
    column("timber", "Timber (m³)", sortable: false),
    data_table.actions_column("Remove"),
  ]
  live rows = harvests(@timetable, planner.forecast)
  live table = data_table.table(@rows, row => name(row), @columns, is_paged: false)

  <data_table.Table id="harvests" table={@table} label="Harvests">
    view cell(row, field) { <Cell row={row} field={field}/> }
  </data_table.Table>
  if planner.age_today is not none {
    <p class="total">
      <strong>"{tenths(planner.forecast.timber_to_come())} m³"</strong>" to come, and "
      <strong>"{tenths(planner.forecast.timber_harvested())} m³"</strong>" already harvested"
    </p>
  }
  <p class="total">
    "{trees(@rows.sum(row => row.trees))} felled in all, for "
    <strong>"{tenths(planner.forecast.total_timber())} m³"</strong>
  </p>
}

fn name(row: Harvest) -> Text {
  if row.cut_index is some(index) { "Thinning {index + 1}" } else { "Final harvest" }
}

view Cell(row: Harvest, field: Str) {
  today = planner.age_today
  is_done = planner.current.is_done(row.age)

  match (field, row.cut_index) {
    ("name", _) => <span class="cut-name">
      {name(row)}
      if is_done {
        " " <span class="done-badge">"Done"</span>
      }
      if row.is_heavy {
        " " <span class="heavy-badge">"Heavy"</span>
      }
      if row.is_too_soon {
        " " <span class="too-close-badge">"Too close"</span>
      }
    </span>
    ("age", none) => <WholeField
      label="{name(row)} age"
      number={row.age}
      on.enter={set_harvest_age(value)}
    />
    ("age", some(index)) => <WholeField
      label="{name(row)} age"
      number={row.age}
      // The field's arrows stop at these, but a typed age can still go past them.
      min={if is_done { none } else { today }}
      max={if is_done { today.map(age => age - 1) } else { none }}
      on.enter={set_age(index, value)}
    />
    ("percent", some(index)) => <WholeField
      label="{name(row)} share"
      number={row.percent}
      on.enter={set_percent(index, value)}
    />
    ("percent", none) => "All the rest"
    ("trees", _) => "{row.trees.with_commas()}"
    ("diameter", _) => "{tenths(row.diameter)}"
    ("timber", _) => "{tenths(row.timber)}"
    (_, some(index)) => <button
      class="ghost icon small"
      aria-label="Remove thinning {index + 1}"
      on.click={remove(index, event)}
    >
      <Icon name={icons.x}/>
    </button>
    (_, none) => {}
  }
}

// It reads any number, since a field for an Int would drop a fraction before its handler ran.
view WholeField(label: Str, number: Int, on.enter: Int, ...input) {
  fn finish(typed: F64) {
    if typed != typed.round() { return toasts.show("{label} has to be a whole number.") }
    on.enter(typed.to_int_clamped())
  }

  <input
    // In another plan this row may be a different cut's, so an unfinished entry is dropped.
    key={planner.plans_replaced}
    type="number"
    step="any"
    aria-label={label}
    value={F64(number)}
    on.change={finish(value)}
    ...
  />
}

// The next thinning moves up into this row, where the rest of a double click would remove it too.
fn remove(index: Size, click: PointerEvent) {
  if click.click_count < 2 { planner.reschedule(@timetable.without_cut(index)) }
}

fn set_age(index: Size, wanted: Int) {
  (first, last) = @timetable.room_for(index)
  moved = Cut { ..@timetable.cuts[index], age: wanted }
  planner.reschedule(@timetable.with_cut_moved(index, moved))
  if not first <= wanted <= last {
    toasts.show("That thinning can be from age {first} to {last}.")
  }
}

fn set_harvest_age(wanted: Int) {
  first = planner.current.earliest_harvest()
  planner.settle(planner.current.with_harvest_at(wanted))
  if not first <= wanted <= oldest_age {
    toasts.show("The final harvest can be from age {first} to {oldest_age}.")
  }
}

fn set_percent(index: Size, wanted: Int) {
  percent = wanted.clamp(lightest_cut, heaviest_cut)
  planner.reschedule(@timetable.with_cut_moved(index, Cut { ..@timetable.cuts[index], percent }))
  if percent != wanted {
    toasts.show("A thinning fells from {lightest_cut}% to {heaviest_cut}% of the trees.")
  }
}
