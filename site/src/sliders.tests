import test_tabs { css, open_tab }
import ./helpers { enter, example_figures, figures, finger, open_plan, saved_plan }

with test_tabs

test "each assumption regrows the stand, until they're reset" {
  (slider, setting, expected) = each(
    ("Crowding line", "1500", ["944 m³", "32.8 cm", "126 trees", "0 years"]),
    ("Deaths", "30", ["720 m³", "30.9 cm", "332 trees", "6 years"]),
    ("Thickening", "20", ["795 m³", "32.2 cm", "343 trees", "0 years"]),
    ("Size of felled trees", "100", ["776 m³", "28.4 cm", "163 trees", "25 years"]),
    ("Usable timber", "50", ["507 m³", "30.4 cm", "218 trees", "9 years"]),
  )
  tab = open_tab("/")
  enter(tab, slider, setting)
  expect figures(tab).join("|") == expected.join("|")
  tab.click("Reset assumptions")
  expect figures(tab) == example_figures and tab.is_disabled("Reset assumptions")
}

test "the chosen share decides which cuts are flagged" {
  tab = open_tab("/")
  enter(tab, "Heaviest thinning", "30")
  expect tab.count(css(".checks .heavy")) == 0
  enter(tab, "Heaviest thinning", "29")
  expect tab.texts(css(".checks .heavy strong")) == ["Too heavy at ages 16, 22 and 48"]
  expect figures(tab) == example_figures
}

test "the chosen slenderness decides which years are flagged" {
  tab = open_tab("/")
  enter(tab, "Most slender trunk", "82")
  expect tab.count(css(".checks .slender")) == 1
  enter(tab, "Most slender trunk", "83")
  expect tab.count(css(".checks .slender")) == 0
}

test "a touch that's canceled on a slider leaves the page showing the plan that's saved" {
  tab = open_tab("/")
  tab.finger_down(css("#dial-share"), 100.0, 8.0)
  tab.finger_move(css("#dial-share"), 20.0, 8.0)
  expect tab.count(css(".cut.heavy")) == 3
  tab.cancel_touch()
  expect tab.count(css(".cut.heavy")) == 0 and tab.value("Heaviest thinning") == "35"
  tab.press_in("Heaviest thinning", "right")
  expect saved_plan(tab)?.limits.share == 36
}

test "Escape takes back a slider's drag, though the mouse moves on before it's let go" {
  tab = open_tab("/")
  tab.point_at(css("#dial-share"), 100.0, 8.0)
  tab.pointer_down()
  tab.point_at(css("#dial-share"), 20.0, 8.0)
  tab.press("escape")
  tab.point_at(css("#dial-share"), 30.0, 8.0)
  tab.pointer_up()
  expect tab.value("Heaviest thinning") == "35" and tab.is_disabled("Undo")
}

test "a finger that scrolls the page from a slider doesn't set it" {
  tab = open_plan(Plan.example(), pointer: finger)
  tab.finger_down(css("#dial-share"), 20.0, 8.0)
  tab.finger_move(css("#dial-share"), 20.0, -200.0)
  tab.finger_up()
  expect tab.value("Heaviest thinning") == "35" and tab.is_disabled("Undo")
}

test "a click, a tap, a drag or a key on a slider is saved, as one step to undo" {
  set_time_limit(120s)
  tab = open_tab("/")
  slider = css("#dial-share")
  for way in ["click", "tap", "drag", "swipe", "key"] {
    match way {
      "click" | "drag" => {
        tab.point_at(slider, 200.0, 8.0)
        tab.pointer_down()

        // This leaves the slider, and is let go somewhere else.
        if way == "drag" { tab.point_at(slider, 400.0, -90.0) }
        tab.pointer_up()
      }
      "tap" | "swipe" => {
        tab.finger_down(slider, 200.0, 8.0)
        if way == "swipe" { tab.finger_move(slider, 20.0, 8.0) }
        tab.finger_up()
      }
      else => tab.press_in(slider, "right")
    }

    shown = tab.value(slider)
    expect shown != "35" and saved_plan(tab)?.limits.share == shown.to_int()
    tab.click("Undo")
    expect tab.value(slider) == "35" and tab.is_disabled("Undo")
  }
}
