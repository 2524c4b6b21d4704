// Amounts of money, in whole cents.

pub type Usd = Decimal(2)

// What one mention costs.
pub type Rate = Usd where 0 <= it <= 99_999.99, "Enter a price from $0.00 to $99,999.99."

// As in "$1,125.00".
pub fn dollars(amount: Usd) -> Text {
  require amount >= 0

  "${(amount.units / 100).with_commas()}.{(amount.units % 100).zero_pad(2)}"
}

test dollars {
  0         => "$0.00"
  0.05      => "$0.05"
  1_125     => "$1,125.00"
  99_999.99 => "$99,999.99"
}

// Undoes what `dollars` adds, so that a price can be typed as it's shown. A comma that doesn't mark
// thousands stays, since "25,50" mustn't be read as 2550.
pub fn plain_number(typed: Str) -> Text {
  number = typed.trim().strip_prefix("$") else typed
  whole = number.cut('.').0
  digits = whole.replace(",", "")
  if digits.to_int()?.with_commas() != whole { return number }
  "{digits}{number[whole.size..]}"
}

test plain_number {
  "$1,125.00" => "1125.00"
  "100,000"   => "100000"
  "$1125.5"   => "1125.5"
  "25,50"     => "25,50"
  "1.250,00"  => "1.250,00"
}
