// How figures are written.

// The page shows power in steps of this many watts.
pub const noticeable = 100_000

// Watts as megawatts to one decimal place, with no sign or unit.
pub fn power(watts: Int) -> Text { tenths(watts.abs(), 100_000) }

pub fn megawatts(watts: Int) -> Text { "{power(watts)} MW" }

// Some power that's worth mentioning, however little it is.
pub fn amount(watts: Int) -> Text {
  if watts < noticeable { "{watts.ceil_div(1000)} kW" } else { megawatts(watts) }
}

pub fn money(dollars: Int) -> Text {
  thousands = (dollars.abs() + 500) / 1000
  if thousands == 0 { return "$0" }

  sign = if dollars < 0 { "−" } else { "" }
  if thousands < 1000 { "{sign}${thousands}k" } else { "{sign}${tenths(dollars.abs(), 100_000)}M" }
}

pub fn money_change(dollars: Int) -> Text {
  if dollars >= 500 { "+{money(dollars)}" } else { money(dollars) }
}

pub fn exact_money(dollars: Int) -> Text {
  "{if dollars < 0 { "−" } else { "" }}${count(dollars.abs())}"
}

pub fn count(number: Int) -> Text { number.with_commas() }

pub fn list(names: [Text]) -> Text {
  if names.size < 2 { return names.join("") }
  "{names[..names.size - 1].join(", ")} and {names[names.size - 1]}"
}

fn tenths(whole: Int, tenth: Int) -> Text {
  count = (whole + tenth / 2) / tenth
  "{count / 10}.{count % 10}"
}

expect [0, 49_999, 50_000, -7_999_998].map(power) == ["0.0", "0.0", "0.1", "8.0"]
expect [1, 26_000, 1_400_000].map(amount) == ["1 kW", "26 kW", "1.4 MW"]
expect [-499, 308_799, 999_500, -12_340_000].map(money) == ["$0", "$309k", "$1.0M", "−$12.3M"]
expect [70, 600, -600].map(money_change) == ["$0", "+$1k", "−$1k"]
expect exact_money(-1234) == "−$1,234"
expect list(["a"]) == "a" and list(["a", "b", "c"]) == "a, b and c"
