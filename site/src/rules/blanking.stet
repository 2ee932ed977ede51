// What the censor may do to a line that has a name in it. Only claims use this.
import ./lines { Line, Piece }
import ./words { Token, tokens_of }

// `now` is `was` with "[…]" in place of some of these words. Its labels, its other words and the
// gaps between them are all there, in the same order.
pub spec fn has_only_blanked(now: Line, was: Line, words: [Text]) -> Bool {
  opaque
  any groups: List<List<Piece>> {
    now.pieces == groups.flat_map(group => group)
      and groups.size == was.pieces.size
      and every i, piece in was.pieces { is_blanked_from(groups[i], piece, words) }
  }
}

pub spec fn is_blanked_from(now: [Piece], was: Piece, words: [Text]) -> Bool {
  opaque
  if was.style is :person(_) { return now == [was] }
  any cut: List<Piece> {
    text_in(now) == text_in(cut) and keeps_other_tokens(cut, tokens_of(was.text), words)
  }
}

pub spec fn keeps_other_tokens(cut: [Piece], tokens: [Token], words: [Text]) -> Bool {
  cut.size == tokens.size and every i, token in tokens {
    cut[i].text == token.text or (cut[i].text == "[…]" and words.has(token.key))
  }
}

pub spec fn text_in(pieces: [Piece]) -> [u8] { pieces.flat_map(piece => piece.text.bytes) }
