test "half a cent rounds upward" {
  expect to_cents(4_999_999_999) == 0
  expect to_cents(5_000_000_000) == 1
  expect to_cents(-5_000_000_000) == 0
  expect to_cents(-5_000_000_001) == -1
}

test "amounts have a sign, a symbol, commas and cents" {
  dollars = Notation { symbol: "$" }
  expect dollars.amount(123_456_705) == "$1,234,567.05"
  expect dollars.amount(-7) == "−$0.07"
  expect dollars.change(7) == "+$0.07"
  expect dollars.change(0) == "$0.00"
  expect Notation { shows_cents: false }.change(-100_000) == "−1,000"
}

test "thousands end in K, and millions have one decimal place and end in M" {
  thousands = Notation { symbol: "$", scale: :thousands }
  expect thousands.amount(26_917_000_00) == "$26,917K"
  expect thousands.change(276_000_00) == "+$276K"
  expect thousands.change(-1000_00) == "−$1K"
  expect thousands.change(0) == "$0K"

  millions = Notation { symbol: "$", shows_cents: each(true, false), scale: :millions }
  expect millions.amount(26_900_000_00) == "$26.9M"
  expect millions.amount(1_200_000_000_00) == "$1,200.0M"
  expect millions.change(300_000_00) == "+$0.3M"
  expect millions.change(-300_000_00) == "−$0.3M"
  expect millions.change(0) == "$0.0M"
}

test "an amount reads back as it was" (cents: Int) {
  digits = Notation {}.amount(cents).replace(",", "").replace(".", "").replace("−", "-")
  expect digits.to_int() == cents
}

test "percentages have one decimal place" {
  expect percent_change(1000, 1042) == "+4.2%"
  expect percent_change(3, 1) == "−66.7%"
  expect percent_change(5, 5) == "0.0%"
  expect percent_change(1, 101) == "+10,000.0%"
  expect percent_change(0, 5) is none
}
