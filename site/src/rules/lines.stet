// A line of a copy, in pieces that the page can style.
import ./report { PersonNumber }

// `unsure` stands for a match that nobody has confirmed, and `blank` for a word that was taken out.
pub type Style = plain | person(PersonNumber) | unsure | blank

pub data Piece { text: Text, style: Style = :plain }
pub data Line { pieces: List<Piece> }

pub fn Line.plain(text: Str) -> Line { Line { pieces: [Piece { text }] } }

pub fn Line.text(self) -> Text { @pieces.map(piece => piece.text).join("") }
