// What a copy has to say of each text that the supervisor wrote. Only claims use this.
import ./copies { Reader }
import ./free_texts { Source }
import ./labels { labels_of }
import ./lines { Line, Piece }
import ./passages { Part, passages_of }
import ./report { PersonNumber, Report }

// The notice board isn't told what was damaged.
pub spec fn is_for(source: Source, reader: Reader) -> Bool {
  reader != :board or source is not :damage(_)
}

// The line gives each part of this text in order, after at most one caption.
pub spec fn reproduces(
  line: Line,
  source: Source,
  text: Text,
  reader: Reader,
  report: Report,
) -> Bool {
  opaque
  reproduces_from(0, line, source, text, reader, report)
    or reproduces_from(1, line, source, text, reader, report)
}

pub spec fn reproduces_from(
  start: Size,
  line: Line,
  source: Source,
  text: Text,
  reader: Reader,
  report: Report,
) -> Bool {
  any passage in passages_of(report) {
    passage.source == source
      and passage.text == text
      and start + passage.parts.size <= line.pieces.size
      and every i, part in passage.parts {
        stands_for(line.pieces[start + i], part, reader, report)
      }
  }
}

pub spec fn stands_for(piece: Piece, part: Part, reader: Reader, report: Report) -> Bool {
  opaque
  match part {
    :prose(text) => piece.text == text
    :name(found) if reader == :record => piece.text == found.spot.mention.text
      or (found.meaning is some(:person(number))
        and piece.text == "{found.spot.mention.text} [{report.name_of(number)}]")
    :name(found) => match found.meaning {
      some(:person(number)) => is_label(piece, number, report)
      some(:unlisted) => piece.text == "[another person]"
      some(:wording(text)) => piece.text == text
      none => piece.text == "[name?]"
    }
  }
}

pub spec fn is_label(piece: Piece, number: PersonNumber, report: Report) -> Bool {
  if labels_of(report).get(number) is some(label) {
    piece.text == "[{label}]" and piece.style == :person(number)
  } else {
    piece.text == "[another person]"
  }
}
