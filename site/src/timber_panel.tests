import test_tabs { css, open_tab }
import ./helpers { enter }

with test_tabs

test "every year is listed, down to the final harvest" {
  tab = open_tab("/")
  tab.click("Every year")
  tab.click(css("#years th:first-child button"))
  cells = tab.texts(css("#years tbody :is(td, th)")).join("|")
  expect cells.contains("60|24.5|30.4|81|0|2,782|218|560.2|Slender")
  expect cells.contains("48|21.8|26.1|83|877|1,905|218|116.3|Crowded, Slender")
}

test "in the download, every year adds up, and moving a later cut changes no earlier row" {
  tab = open_tab("/")
  tab.click("Download CSV")
  enter(tab, "Thinning 3 age", "35")
  tab.click("Download CSV")
  [before, after] = tab.downloads().map(file => file.text().replace("\"", ""))
    else panic("two files were asked for")

  // The headings come first, so the row for an age is the one after it.
  (old_rows, new_rows) = (before.lines(), after.lines())
  expect old_rows.size == 62 and old_rows[17] == "16,9.2,14.0,66,2100,900,0,33.9,"
  expect new_rows[..36] == old_rows[..36] and new_rows[36] != old_rows[36]
  for row in new_rows[1..] {
    expect row.split(',').list()[4..7].sum(cell => cell.to_int() else panic("that's a count"))
      == 3000
  }
}

test "a heavy cut is flagged in its own year's row" {
  tab = open_tab("/")
  enter(tab, "Thinning 1 share", "40")
  tab.click("Download CSV")
  rows = tab.downloads()[0].text().replace("\"", "")
  expect rows.lines().filter(row => row.contains("Heavy cut")).map(row => row.cut(',').0) == ["16"]
}
