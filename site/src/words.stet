// How numbers and ages are written on the page.

pub fn whole(number: F64) -> Text { number.round().to_int_clamped().with_commas() }

pub fn tick_label(number: F64) -> Text {
  if number >= 100.0 { whole(number) } else { number.round_to(6).without_exponent() }
}

expect [0.0, 0.1 + 0.2, 5.0, 1500.0].map(tick_label) == ["0", "0.3", "5", "1,500"]
