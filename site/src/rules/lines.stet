// A line of a copy, in pieces that the page can style.
import ./report { PersonNumber }

// `unsure` stands for a match that nobody has confirmed, and `blank` for a word that was taken out.
// A `name` is one in the full record that looks like the words round it.
pub type Style = plain | lead | name | person(PersonNumber) | unsure | blank

// Pieces in a row that are typed make up one thing that the supervisor wrote, such as an event.
pub data Piece { text: Text, style: Style = :plain, is_typed: Bool = false }
pub data Line { pieces: List<Piece> }

// Wording is built from these four functions, and joined with `+`.
pub fn plain(text: Str) -> List<Piece> { [Piece { text }] }

pub fn styled(style: Style, text: Str) -> List<Piece> { [Piece { text, style }] }

// Marks the pieces as one thing that the supervisor wrote.
pub fn typed(take pieces: List<Piece>) -> List<Piece> {
  for edit piece in pieces { piece.is_typed = true }
  pieces
}

pub fn separated(items: [List<Piece>], separator: Str) -> List<Piece> {
  var pieces = List<Piece>()
  for i, item in items {
    if i > 0 { pieces += plain(separator) }
    pieces += item
  }

  pieces
}

// It's neither a name nor a label.
pub fn Piece.is_prose(self) -> Bool { @style is :plain | :lead }

pub fn Line.plain(text: Str) -> Line { Line { pieces: plain(text) } }

pub fn Line.text(self) -> Text { @pieces.map(piece => piece.text).join("") }

// A line that begins with a caption or a number, as in "Where: Aisle 7".
pub fn Line.after(self, lead: Str) -> Line { Line { pieces: styled(:lead, "{lead} ") + @pieces } }

pub type Layout = masthead | title | warning | heading | fact | step | paragraph | footnote

// A copy is just a list of rows, so it has no text that the censor doesn't see.
pub data Row { layout: Layout, line: Line }

pub fn plain_text(rows: [Row]) -> Text {
  var text = ""
  for row in rows {
    if row.layout is :heading | :footnote { text.add("\n") }
    text.add("{row.line.text()}\n")
  }

  text
}
