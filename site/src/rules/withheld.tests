import ./helpers { listing }

fn crew() -> Withheld {
  Withheld(listing([
    Person { name: "Dr. Mary-Jane A. O'Neil", nicknames: ["M.J."] },
    Person { name: "Michael Young", nicknames: ["Big Mike", "🐻"] },
    Person { name: "王伟" },
    Person {},
  ]))
}

fn censored(text: Str) -> Text { crew().censor(Line.plain(text)).text() }

expect censored("MIKE's cart hit young Jané.") == "[…]'s cart hit […] […]."
expect censored("mary.neil2@example.com") == "[…].[…]2@example.com"
expect censored("Ask M. J. or 🐻") == "Ask […]. […]. or […]"
expect censored("王伟摔倒了") == "[…][…]摔倒了"

test "a title, an initial, an epithet or a longer word isn't a name" {
  text = "A big Dr. wrote a summary, 2 m from the younger one."
  expect censored(text) == text
}

test "a name that's spelled across two pieces takes its line with it" {
  expect crew().censor(Line { pieces: [Piece { text: "Mi" }, Piece { text: "ke" }] }).text() == ""
}

// Each word is paired with what a shared copy should have in its place.
const vocabulary: List<(Text, Text)> = [
  ("Mary", "[…]"), ("NEIL", "[…]"), ("young", "[…]"), ("Míke", "[…]"), ("🐻", "[…]"),
  ("M.J", "[…].[…]"), ("summary", "summary"), ("Dr", "Dr"), ("didn't", "didn't"), ("café", "café"),
  ("12", "12"), ("倒", "倒"),
]

const gaps: List<Text> = [" ", ", ", "'s ", "-", "\n", " “"]

type Word = Int where 0 <= it < 12
type Gap = Int where 0 <= it < 6

test "just the names are blanked, however the line is divided into pieces" (
  groups: List<List<(Word, Gap)>>,
) {
  pieces = groups.map(group => Piece {
    text: group.map(((word, gap)) => vocabulary[word].0 + gaps[gap]).join(""),
  })

  wanted = groups.flat_map(group => group.map(((word, gap)) => vocabulary[word].1 + gaps[gap]))
  expect crew().censor(Line { pieces }).text() == wanted.join("")
}

test "a name that's spelled like a title is withheld alone once it's listed as a nickname" {
  var person = Person { name: "Nguyễn Văn Thế" }
  expect Withheld(listing([person])).allows("Thế fell")
  person.nicknames = ["Thế"]
  expect not Withheld(listing([person])).allows("Thế fell")
}
