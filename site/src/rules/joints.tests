import ./helpers { on_the_board }
import ./report { Person }

fn picker(name: Str, nicknames: List<Text> = []) -> Person {
  Person { name, nicknames, role: "Picker" }
}

test "a label leaves the next word whole" {
  (text, meant, shared) = each(
    ("We handed Tom V-belts.", 2, "We handed [Driver 2] V-belts."),
    ("We sent Sam A4 paper.", 1, "We sent [Picker 1] A4 paper."),
    ("Then Tom V. fell.", 2, "Then [Driver 2]. fell."),
    ("Tom'd left.", 2, "[Driver 2]'d left."),
  )
  cast = [picker("Sam Adams"), Person { name: "Tom Vance", role: "Driver" }]
  expect on_the_board(cast, text, meant: meant) == shared
}

test "a name with an apostrophe has one label, and nothing of it is left" {
  cast = [picker("Sa'd Amin"), Person { name: "Sean OBrien", role: "Driver" }]
  expect on_the_board(cast, "Then Sa'd Amin ran.", meant: 1) == "Then [Picker 1] ran."
  expect on_the_board(cast, "Then O'Brien hit the rack.") == "Then [name?] hit the rack."
  expect on_the_board(cast, "Then O'Brien hit the rack.", meant: 2)
    == "Then [Driver 2] hit the rack."
}

test "a word beside a name is printed whole, whatever letter it begins or ends with" {
  letter = each("A", "E", "O", "V")
  person = picker(each("Tom {letter}xel", "{letter}xel, Tom", "Tom {letter}. Quinn"))
  for rest in ["-belts", "‑ring", "4", "12 bolts", "'Hara", "’Hara", "/C", "&E", ".I.P. passes"] {
    for word in [letter + rest, (letter + rest).lower_ascii()] {
      expect on_the_board([person], "we gave Tom {word} too", meant: 1)
        == "we gave [Picker 1] {word} too"
    }
  }

  for word in ["4T", "size-T", "A/T"] {
    surname = if person.name.has('.') { "Quinn" } else { "{letter}xel" }
    expect on_the_board([person], "in {word} {surname} fell", meant: 1)
      == "in {word} [Picker 1] fell"
  }
}

test "an initial that's a word by itself goes with its name" {
  rest = each("", ".", ". fell", ", then", "'s cart", "'ll go", " - yes", "—yes", "/Ann", "が")
  expect on_the_board([picker("Tom Vance")], "ask Tom V{rest}", meant: 1) == "ask [Picker 1]{rest}"
}

test "a name that has a mark in it gets one label, and leaves only what follows it" {
  set_time_limit(2m)
  (listed, typed) = each(
    ("Sa'd", "Sa'd"),
    ("Sa'd", "Sa’d"),
    ("Saʿd", "Sa'd"),
    ("Ja'm", "Ja'm"),
    ("Ra's", "Ra's"),
    ("Mas'ud", "Mas’ud"),
    ("O'Brien", "O'Brien"),
    ("OBrien", "O'Brien"),
    ("Obrien", "O’Brien"),
    ("DeAndre", "De'Andre"),
    ("Kaimi", "Kaʻimi"),
    ("ElSayed", "El-Sayed"),
  )
  for (person, ways) in [
    (picker("{listed} Quinn"), [typed[..], "{typed} Quinn"[..], "Mr. {typed}"[..]]),
    (picker("Quinn {listed}"), [typed[..], "Quinn {typed}"[..], "Q. {typed}"[..]]),
    (picker("Al Quinn", nicknames: [listed]), [typed[..], "{typed} Quinn"[..], "{typed}s"[..]]),
  ] {
    for way in ways {
      for called in [way, way.upper_ascii(), way.lower_ascii()] {
        for rest in ["", ".", " ran", "'s cart", "'d left", "'ll go", "-led"] {
          if called.starts_with("mr.") or called.starts_with("q.") { continue }
          expect on_the_board([person], "then {called}{rest}", meant: 1) == "then [Picker 1]{rest}"
        }
      }
    }
  }
}

test "an ending or a contraction that's no part of a name is printed" {
  (person, text, shared) = each(
    (picker("Tom Lee", nicknames: ["Tom's boy"]), "Tom's cart", "[Picker 1]'s cart"),
    (picker("Sa'd Amin"), "Amin'd left", "[Picker 1]'d left"),
    (picker("Ive Shell"), "I've said she'll go", "I've said she'll go"),
    (picker("Anne Roy"), "le chariot d'Anne", "le chariot d'[Picker 1]"),
  )
  expect on_the_board([person], text, meant: 1) == shared
}

test "a name isn't printed beside another script, or with another kind of apostrophe" {
  expect on_the_board([Person { name: "Sam Li" }], "<マネージャーSamが倒れた>")
    == "<マネージャー[Person 1]が倒れた>"
  (name, called) = (each("Kaʻimi Akana", "Ka'imi Akana"), each("Kaʻimi", "Ka'imi", "Ka‘imi"))
  expect on_the_board([Person { name }], "<{called}>") == "<[Person 1]>"
}
