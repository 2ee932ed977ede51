import ./helpers { listing }

fn crew() -> Withheld {
  Withheld(listing([
    Person { name: "Dr. Mary-Jane A. O'Neil", nicknames: ["M.J."] },
    Person { name: "Michael Young", nicknames: ["Big Mike", "🐻"] },
    Person { name: "王伟" },
    Person {},
  ]))
}

fn censored(text: Str) -> Text { crew().censor(Line.plain(text)).text() }

expect censored("MIKE's cart hit young Jané.") == "[…]'s cart hit […] […]."
expect censored("mary.neil2@example.com") == "[…].[…]2@example.com"
expect censored("Ask M. J. or 🐻") == "Ask […]. […]. or […]"
expect censored("王伟摔倒了") == "[…][…]摔倒了"

test "a title, an initial, an epithet or a longer word isn't a name" {
  text = "A big Dr. wrote a summary, 2 m from the younger one."
  expect censored(text) == text
}

test "a name that's spelled across two pieces takes its line with it" {
  expect crew().censor(Line { pieces: [Piece { text: "Mi" }, Piece { text: "ke" }] }).text() == ""
}
