import test_tabs { BrowserTab, css, open_tab }
import ./heights { Ground, HeightCurve }
import ./helpers { aged, example_with, open_plan }
import ./plan { Plan }
import ./plot { Survey }
import ./schedule { Schedule }

with test_tabs

// The chart is at its narrowest in each of the page's three layouts.
fn expect_labels_apart(tab: BrowserTab) {
  for width in [780, 930, 1220, 1600] {
    tab.resize(width, 700)
    labels = tab.bounding_boxes(css(".decade span"))
    tags = tab.bounding_boxes(css("#sawtooth :is(.tag, .today span)"))
    for i, label in labels {
      expect not (labels[..i] + tags).any(other => other.overlaps(label))
    }
  }
}

test "decades that have room are all labeled" {
  tab = open_tab("/")
  expect tab.texts(css(".decade span")) == ["10 yr", "20 yr", "30 yr", "40 yr"]
  expect_labels_apart(tab)
}

test "no decade's label overlaps another label, in a long and suggested plan" {
  set_time_limit(120s)
  (count, ground) = each((120, Ground.rich), (30, Ground.average), (15, Ground.poor))
  tab = open_plan(Plan {
    plot: Survey { count, square_meters: 100, hectares: 1 },
    curve: HeightCurve(ground),
    schedule: Schedule(100),
  })

  expect_labels_apart(tab)
  tab.click("Suggest a plan")
  expect_labels_apart(tab)
}

test "a decade keeps its mark, but gives way to the tag of a light thinning" {
  tab = open_plan(example_with([(13, 2), (16, 30), (22, 30)]))
  expect tab.count(css(".decade")) == 5 and not tab.is_visible("10 yr")
  expect_labels_apart(tab)
}

test "a decade's label gives way to today's, and to the longer tags of done thinnings" {
  set_time_limit(120s)
  plan = example_with([(16, 30), (24, 3)]).with_harvest_at(100)
  expect_labels_apart(open_plan(aged(plan, each(30, 44, 90))))
}
