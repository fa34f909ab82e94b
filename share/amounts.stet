// The values of rates and limits, which the server and the page both print.

// It's exact, so 16 and 16.00 are the same value, and 16.000001 isn't.
pub type Amount = Decimal(6)
  where 0 <= it < 1_000_000_000_000, "Enter a number from 0 to under a trillion."

// What a taxpayer is owed, or owes.
pub type Pesos = Decimal(2) where it > 0, "Enter an amount above zero, with two decimals at most."

// It takes cents, since a total may be too large for a Pesos.
pub fn show_cents(cents: i128) -> Text {
  "${Int(cents / 100).with_commas()}.{Int(cents % 100).zero_pad(2)}"
}

pub type Unit = percent | pesos | umas | days | number

// As Mexico writes it, and never rounded, since two values that differ mustn't look the same.
pub fn Unit.show(self, amount: Amount) -> Text {
  match self {
    :percent => "{digits(amount)}%"
    :pesos => "${digits(amount, least_decimals: 2)}"
    :umas => "{digits(amount)} UMA"
    :days => if amount == 1 { "1 day" } else { "{digits(amount)} days" }
    :number => digits(amount)
  }
}

// The number alone, with no more decimals than it needs.
fn digits(amount: Amount, least_decimals: Int = 0) -> Text {
  whole = (amount.units / 1_000_000).with_commas()
  var decimals = (amount.units % 1_000_000).zero_pad(6)
  while decimals.size > least_decimals and decimals.ends_with("0") {
    decimals.truncate(decimals.size - 1)
  }

  if decimals.is_empty() { whole } else { "{whole}.{decimals}" }
}

// With no commas, for a field or a spreadsheet, which could read 1,500 as one and a half.
pub fn plain(amount: Amount) -> Text { digits(amount).replace(",", "") }

expect Unit.percent.show(16) == "16%"
expect Unit.percent.show(0) == "0%"
expect Unit.percent.show(0.000001) == "0.000001%"
expect Unit.pesos.show(3_500_000) == "$3,500,000.00"
expect Unit.pesos.show(6.4555) == "$6.4555"
expect Unit.umas.show(10.5) == "10.5 UMA"
expect Unit.days.show(1) == "1 day" and Unit.days.show(30) == "30 days"
expect Unit.number.show(100.05) == "100.05"
