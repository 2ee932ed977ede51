import ./formats { dollars }

expect read_cost(good_amount) == 30_000

test "an amount reads back as it's written" (cost: Cost) {
  written = each(dollars(i128(cost.units)), "{cost}")
  expect read_cost(written, decimal_mark: each(".", ",")) == cost
}

test "amounts that the field has always taken are still read" {
  expect read_cost(each("30", " 30 ", "30.", "+30", "3e1", "٣٠", "３０")) == 30
  expect read_cost("1,00,000") == 100_000 and read_cost(".5") == 0.5
}

test "anything that isn't plainly an amount is refused" {
  for typed in [
    "30k",
    "$-5",
    "-$5",
    "$",
    "$$5",
    "5$",
    "3,0,0",
    "30,00",
    ",500",
    "0,500",
    "30.000",
    "2.499,99",
    "1,000.5,0",
    "9".repeat(20),
  ] {
    expect (typed, read_cost(typed)) == (typed, none)
  }
}

test "a count is a whole number, however its digits are written" {
  expect read_whole(each("8760", " 8,760 ", "٨٧٦٠")) == 8760
  expect read_whole(each("", "1.5", "1,5", "1,000.5", "$5", "5h", "9".repeat(20))) is none
}
