// A line of a copy, in pieces that the page can style.
import ./report { PersonNumber }

// `unsure` stands for a match that nobody has confirmed, and `blank` for a word that was taken out.
pub type Style = plain | lead | person(PersonNumber) | unsure | blank

pub data Piece { text: Text, style: Style = :plain }
pub data Line { pieces: List<Piece> }

pub fn Line.plain(text: Str) -> Line { Line { pieces: [Piece { text }] } }

pub fn Line.text(self) -> Text { @pieces.map(piece => piece.text).join("") }

// A line that begins with a caption or a number, as in "Where: Aisle 7".
pub fn Line.after(self, lead: Str) -> Line {
  Line { pieces: [Piece { text: "{lead} ", style: :lead }] + @pieces }
}

pub type Layout = masthead | title | warning | heading | fact | step | paragraph | footnote

// A copy is just a list of rows, so it has no text that the censor doesn't see.
pub data Row { layout: Layout, line: Line }

pub fn plain_text(rows: [Row]) -> Text {
  var text = ""
  for row in rows {
    if row.layout is :heading | :footnote { text.add("\n") }
    text.add("{row.line.text()}\n")
  }

  text
}
