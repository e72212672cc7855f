// An entry that's refused or unfinished goes with its plan, and not before.
import json
import test_tabs { BrowserTab, css, open_tab }
import ./helpers {
  copied_link, enter, example_with, figures, link_to, mouse, open_plan, saved_plan, storage_key,
  store_plan,
}
import ./plan { Plan }

with test_tabs

// Enters 12 trees where 13 are living.
fn refuse_a_count() -> BrowserTab {
  tab = open_tab("/")
  for (field, text) in [
    ("Age today", "30"), ("Living trees", "13"), ("Thickness (cm)", "22"), ("Trees", "12"),
  ] {
    enter(tab, field, text)
  }

  expect tab.has_text(css(".complaint"), "fewer than the 13 that are living")
  tab
}

test "a refused count isn't saved in a plan that another tab has opened" {
  tab = refuse_a_count()
  open_tab(link_to(json.encode(example_with([(20, 20)])))).click("Open it")
  expect tab.value("Trees") == "30" and tab.count(css(".complaint")) == 0
  enter(tab, "Age today", "20")
  tab.reload()
  expect figures(tab) == ["619 m³", "25.1 cm", "981 trees", "33 years"]
}

test "Undo takes away a refused count and its complaint" {
  tab = refuse_a_count()
  tab.click("Undo")
  expect tab.value("Trees") == "30" and tab.count(css(".complaint")) == 0
}

test "a refused count still waits for the other count after a drag is taken back" {
  tab = refuse_a_count()
  mouse.press(tab, "#cut-2")
  mouse.move(tab, "#sawtooth", (70.0, 70.0))
  tab.press("ctrl+z")
  mouse.lift(tab)
  enter(tab, "Living trees", "5")
  tab.reload()
  expect figures(tab) == ["432 m³", "38.6 cm", "0 trees", "0 years"]
}

const fields: List<Text> = [
  "Trees", "Plot (m²)", "Stand (ha)", "Age today", "Living trees", "Thickness (cm)",
  "Thinning 1 age", "Thinning 1 share", "Final harvest age",
]

type Replacement = link | start_over | undo | redo | other_tab

// Each plan that comes has the same counts as the one that goes, so those can't be what clears
// them.
test "no refused or unfinished entry outlasts its plan, however that's replaced" {
  set_time_limit(120s)
  way = each(Replacement.link, :start_over, :undo, :redo, :other_tab)
  other = example_with([(10, 25), (16, 30)])
  tab = open_plan(other)
  for (field, text, is_finished) in [
    ("Trees", "300", true), ("Stand (ha)", "lots", true), ("Living trees", "13", true),
    ("Plot (m²)", "80", false), ("Thinning 1 share", "20", false), ("Thinning 1 age", "12", false),
    ("Final harvest age", "70", false),
  ] {
    // A press would finish the entry.
    if not is_finished and way is not :other_tab { continue }
    store_plan(tab, Plan.example())
    tab.click("Remove thinning 1")
    tab.click("Rich")
    tab.click("Undo")
    tab.type(field, text)
    if is_finished { tab.press("enter") }
    match way {
      :link => {
        tab.visit(link_to(json.encode(other)))
        tab.click("Open it")
      }
      :start_over => tab.click("Start over")
      :undo => tab.click("Undo")
      :redo => tab.click("Redo")
      :other_tab => store_plan(tab, other)
    }

    replaced = saved_plan(tab) else panic("a plan was stored")
    shown = fields.map(name => tab.value(name))
    expect tab.count(css(".complaint")) == 0

    // Each form tries the other's refused entries again when it takes one of its own.
    enter(tab, "Age today", "8")
    enter(tab, "Age today", "")
    enter(tab, "Plot (m²)", "200")
    enter(tab, "Plot (m²)", "100")
    expect saved_plan(tab) == replaced and fields.map(name => tab.value(name)) == shown
    first = replaced.schedule.cuts[0]
    expect shown == ["30", "100", "1.00", "", "", "", "{first.age}", "{first.percent}", "60"]
  }
}

test "a refused entry lasts through other changes, but not into another plan" {
  set_time_limit(120s)
  way = each("start over", "link")
  tab = open_tab("/")
  link = copied_link(tab)
  for (field, text) in [("Trees", "300"), ("Plot (m²)", "800"), ("Stand (ha)", "")] {
    enter(tab, field, text)
    tab.click("Rich")
    expect tab.value(field) == text and tab.count(css(".complaint")) == 1
    if way == "link" {
      tab.visit(link)
      tab.click("Open it")
    } else {
      tab.click("Start over")
    }

    expect ["Trees", "Plot (m²)", "Stand (ha)"].map(name => tab.value(name))
      == ["30", "100", "1.00"]
    expect tab.count(css(".complaint")) == 0
  }
}

test "an unfinished entry in the harvests is dropped, however the rows shift under it" {
  set_time_limit(120s)
  field = each("Thinning 2 age", "Thinning 2 share")
  tab = open_tab("/")

  // The entry is for the cut at age 22. Meanwhile, another tab gives its row to a different cut.
  for ages in [[22, 48], [10, 16, 22, 48], [16, 48], [12, 30, 48]] {
    tab.store(:local, storage_key, none)
    tab.type(field, "20")
    shifted = example_with(ages.map(age => (age, 30)))
    store_plan(tab, shifted)
    tab.press("tab")
    expect saved_plan(tab) == shifted
    expect tab.value("Thinning 2 age") == "{ages[1]}" and tab.value("Thinning 2 share") == "30"
  }
}
