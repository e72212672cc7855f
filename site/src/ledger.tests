import ./helpers { Entries }
import ./words { tenths }

test "the download has each figure as the page writes it, but for commas" (entries: Entries) {
  rows = year_rows(entries.plan().forecast())
  lines = spreadsheet(rows).replace("\"", "").lines()[1..].map(line => Text(line))
  expect lines.size == rows.size
  for age, row in rows {
    shown: List<Text> = [
      "{age}", tenths(row.height), tenths(row.diameter), "{row.slenderness}", "{row.standing}",
      "{row.felled}", "{row.dead}", tenths(row.timber),
    ]
    expect lines[age] == "{shown.map(cell => cell.replace(",", "")).join(",")},{row.flags}"
  }
}
