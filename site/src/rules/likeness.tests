import ./words { tokens_of }

fn is_like(word: Str, name: Str) -> Bool { resembles(tokens_of(word)[0], name) }

test "slips, short forms and run-together names are close" {
  expect is_like(each("Martha", "Mrata", "Mara", "Marte", "Mar", "MartaK"), "marta")
  expect is_like(each("kowalsky", "mkowalski"), "kowalski")
  expect is_like("Bob", "robert") and is_like("Shawn", "deshawn")
}

test "ordinary words aren't" {
  expect not is_like(each("Market", "Mitra", "Marta"), "marta")
  expect not is_like("same", "sam")
  expect not is_like(each("The", "Then", "They"), "theo")
  expect not is_like("Bob", "william")
}
