// Turns text into part of a file's name, such as "ladder-slipped".
import unicode
import ./words { is_apostrophe }

const max_length = 40

// The result is empty if the text has no letters or digits.
pub fn slug_of(text: Str) -> Text {
  spelled = text_from(text.chars.list().filter(char => not is_apostrophe(char)))
  chars = hyphenated(unicode.nfc(unicode.lower(spelled)))
  text_from(chars[..end_of_slug(chars)])
}

// Each word is followed by one hyphen, even the last.
fn hyphenated(text: Str) -> List<Char> {
  var chars = List<Char>()
  for char in "{text} ".chars {
    last = chars.last() else '-'
    is_kept = if is_accent(char) {
      last != '-' and not unicode.is_digit(last)
    } else {
      unicode.is_letter(char) or unicode.is_digit(char)
    }

    if is_kept and not unicode.is_default_ignorable(char) {
      chars.push(char)
    } else if last != '-' {
      chars.push('-')
    }
  }

  chars
}

// This is the end of the last word that fits, or else of the last letter that fits with its
// accents.
fn end_of_slug(chars: [Char]) -> Size {
  in_reach = chars[..min(chars.size, max_length + 1)]
  if in_reach.find_last_where(char => char == '-') is some(hyphen) { return hyphen }
  in_reach.find_last_where(char => not is_accent(char)) else 0
}

// This covers vowel signs too, without which Hindi or Thai can't be read.
fn is_accent(char: Char) -> Bool { unicode.mark_category(char) is not none }

fn text_from(chars: [Char]) -> Text {
  var text = ""
  for char in chars { text.push_char(char) }
  text
}
