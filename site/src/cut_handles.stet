// What can be taken hold of on the sawtooth chart: each thinning, and the final harvest.
import ./aiming { drag_cut, drag_harvest }
import ./axes { Spot }
import ./chart { Beside }
import ./handle { Handle, Nudge }
import ./labels { Labels }
import ./planner
import ./sawtooth { Anchors, Sawtooth }
import ./schedule { Cut, heaviest_cut, lightest_cut }
import ./sheet { Label }

live timetable = planner.current.schedule

pub view CutHandles(saw: Sawtooth, anchors: Anchors, labels: Labels) {
  for index, cut in @timetable.cuts key index {
    <CutHandle
      saw={saw}
      index={index}
      cut={cut}
      spot={anchors.cuts[index]}
      label={labels.cuts[index]}
    />
  }
  <HarvestHandle saw={saw} spot={anchors.harvest} label={labels.harvest}/>
}

view CutHandle(saw: Sawtooth, index: Size, cut: Cut, spot: Spot, label: Label) {
  live is_heavy = planner.forecast.flags.heavy_ages.has(cut.age)
  live is_done = planner.current.is_done(cut.age)

  // Up on the chart is more trees, and so a lighter cut.
  fn nudge(by: Nudge) {
    percent = (cut.percent - by.up).clamp(lightest_cut, heaviest_cut)
    planner.reschedule(planner.current.slide_cut(index, Cut { age: cut.age + by.right, percent }))
  }

  <Handle
    chart="sawtooth"
    id="cut-{index}"
    class="cut"
    class.heavy={@is_heavy}
    class.too-close={planner.forecast.flags.too_soon_ages.has(cut.age)}
    class.done={@is_done}
    aria-label="Thinning at age {cut.age}, {cut.percent}%{if @is_done { ", done" } else { "" }}"
    aria-describedby="sawtooth-keys"
    spot={spot}
    on.move={planner.preview_schedule(drag_cut(saw, planner.current, index, value))}
    on.nudge={nudge(value)}
    on.remove={planner.reschedule(@timetable.without_cut(index))}
  >
    <Tag label={label}>
      "{cut.age} yr " <strong>"−{cut.percent}%"</strong>
      if @is_done { " done" }
    </Tag>
  </Handle>
}

view HarvestHandle(saw: Sawtooth, spot: Spot, label: Label) {
  <Handle
    chart="sawtooth"
    id="final-harvest"
    class="harvest"
    aria-label="Final harvest at age {@timetable.harvest_age}"
    spot={spot}
    on.move={planner.preview_schedule(drag_harvest(saw, planner.current, value))}
    on.nudge={planner.settle(planner.current.with_harvest_at(@timetable.harvest_age + value.right))}
  >
    <Tag label={label}>"Final harvest " <strong>"{@timetable.harvest_age} yr"</strong></Tag>
  </Handle>
}

view Tag(label: Label, children: view()) {
  <Beside class="tag" class.left-out={not label.has_room} side={label.side}>children()</Beside>
}
