// How numbers and ages are written on the page.
import ./flags { Period }

pub fn whole(number: F64) -> Text { number.round().to_int_clamped().with_commas() }

pub fn tenths(number: F64) -> Text {
  require number >= 0.0

  count = (number * 10.0).round().to_int_clamped()
  "{(count / 10).with_commas()}.{count % 10}"
}

// For a spreadsheet, which wants no commas.
pub fn plain_tenths(number: F64) -> Text { tenths(number).replace(",", "") }

pub fn tick_label(number: F64) -> Text {
  if number >= 100.0 { whole(number) } else { number.round_to(6).without_exponent() }
}

pub fn trees(count: Int) -> Text {
  if count == 1 { "1 tree" } else { "{count.with_commas()} trees" }
}

pub fn listed(items: [Text]) -> Text {
  if items.size < 2 { return items.join("") }
  "{items[..items.size - 1].join(", ")} and {items[items.size - 1]}"
}

pub fn ages(periods: [Period]) -> Text {
  noun = if periods.sum(period => period.years()) == 1 { "age" } else { "ages" }
  "{noun} {listed(periods.map(span))}"
}

fn span(period: Period) -> Text {
  if period.years() == 1 { "{period.first}" } else { "{period.first}–{period.last}" }
}

expect [0.04, 9.96, 1345.17].map(tenths) == ["0.0", "10.0", "1,345.2"]
expect [0, 1, 1540].map(trees) == ["0 trees", "1 tree", "1,540 trees"]
expect ages([Period.of_one(7)]) == "age 7"
expect listed(["a", "b", "c"]) == "a, b and c"
expect [0.0, 0.1 + 0.2, 5.0, 1500.0].map(tick_label) == ["0", "0.3", "5", "1,500"]
