// Which way each part of a line runs. The browser would run it all from the left, so that in Hebrew
// or Arabic, two labels would change places.
import unicode
import ./lines { Piece }
import ./words { is_apostrophe }

pub type Direction = ltr | rtl

// A piece that has a direction is laid out by itself, and has no effect on the words round it.
pub data Placed { piece: Piece, direction: Direction? }

// Either one thing that was typed, or the form's own words, which run from the left.
pub data Run { direction: Direction, pieces: List<Placed> }

// Unicode keeps these blocks for the scripts that run from the right.
fn direction_of_letter(letter: Char) -> Direction {
  match letter {
    '\u{590}'..='\u{8ff}' | '\u{fb1d}'..='\u{fdff}' | '\u{fe70}'..='\u{feff}' => :rtl
    '\u{10800}'..='\u{10fff}' | '\u{1e800}'..='\u{1efff}' => :rtl
    else => :ltr
  }
}

// Unicode counts some apostrophes as letters, but they have no direction.
fn is_letter(char: Char) -> Bool { unicode.is_letter(char) and not is_apostrophe(char) }

fn first_direction(text: Str) -> Direction? {
  for char in text.chars {
    if is_letter(char) { return direction_of_letter(char) }
  }

  none
}

fn last_direction(text: Str) -> Direction? {
  direction_of_letter(try text.chars.list().last_where(char => is_letter(char)))
}

// The direction of the first letter in these texts. With none, it's from the left.
pub fn direction_of(texts: [Text]) -> Direction {
  texts.filter_map(text => first_direction(text)).first() else :ltr
}

pub fn runs_of(pieces: [Piece]) -> List<Run> {
  var runs = List<Run>(), start = 0
  for end in 1..=pieces.size {
    if end == pieces.size or pieces[end].is_typed != pieces[start].is_typed {
      runs.push(run_of(pieces[start..end]))
      start = end
    }
  }

  runs
}

fn run_of(pieces: [Piece]) -> Run {
  typed = pieces.filter(piece => piece.is_typed and piece.is_prose())
  Run {
    direction: direction_of(typed.map(piece => piece.text)),
    pieces: List.filled_by(pieces.size, at => Placed {
      piece: pieces[at],
      direction: own_direction(pieces, at),
    }),
  }
}

// A name that touches words of its own direction is part of their phrase, as when an English story
// quotes a Hebrew sentence. Any other name is set apart, and so is every label.
fn own_direction(pieces: [Piece], at: Int) -> Direction? {
  piece = pieces[at]
  if piece.is_prose() { return none }
  own = first_direction(piece.text) else :ltr
  is_in_phrase = piece.style == :name
    and piece.is_typed
    and (last_direction(prose_at(pieces, at - 1)) == own
      or first_direction(prose_at(pieces, at + 1)) == own)
  if is_in_phrase { none } else { own }
}

fn prose_at(pieces: [Piece], at: Int) -> Str {
  if pieces.get(at) is some(piece) and piece.is_prose() { piece.text } else { "" }
}
