// Turns text into part of a file's name, such as "ladder-slipped".
import unicode
import ./words { is_apostrophe }

const max_length = 40

// There are only letters with their accents, digits, and single hyphens between those.
pub spec fn is_tidy(text: Str) -> Bool {
  chars = text.chars.list()
  chars.size > 0 and chars[chars.size - 1] != '-' and has_only_words(chars)
}

spec fn has_only_words(chars: [Char]) -> Bool {
  every at, char in chars {
    unicode.is_letter(char)
      or unicode.is_digit(char)
      or ((char == '-' or unicode.mark_category(char) is not none)
        and at > 0
        and chars[at - 1] != '-')
  }
}

// The result is empty if the text has no letters or digits.
pub fn slug_of(text: Str) -> Text {
  claim result.is_empty() or is_tidy(result)
  claim result.chars.list().size <= 40

  spelled = text_from(text.chars.list().filter(char => not is_apostrophe(char)))
  chars = hyphenated(unicode.nfc(unicode.lower(spelled)))
  text_from(chars[..end_of_slug(chars)])
}

pub fn joined(first: Str, second: Str) -> Text {
  claim if (first.is_empty() or is_tidy(first)) and is_tidy(second) { is_tidy(result) }

  if first.is_empty() { second } else { "{first}-{second}" }
}

// Each word is followed by one hyphen, even the last.
fn hyphenated(text: Str) -> List<Char> {
  claim has_only_words(result)

  var chars = List<Char>()
  for char in "{text} ".chars {
    last = chars.last() else '-'
    is_kept = if is_accent(char) {
      last != '-' and not unicode.is_digit(last)
    } else {
      unicode.is_letter(char) or unicode.is_digit(char)
    }

    if is_kept and not unicode.is_default_ignorable(char) {
      chars.push(char)
    } else if last != '-' {
      chars.push('-')
    }
  }

  chars
}

// This is the end of the last word that fits, or else of the last letter that fits with its
// accents.
fn end_of_slug(chars: [Char]) -> Size {
  in_reach = chars[..min(chars.size, max_length + 1)]
  if in_reach.find_last_where(char => char == '-') is some(hyphen) { return hyphen }
  in_reach.find_last_where(char => not is_accent(char)) else 0
}

// This covers vowel signs too, without which Hindi or Thai can't be read.
fn is_accent(char: Char) -> Bool { unicode.mark_category(char) is not none }

fn text_from(chars: [Char]) -> Text {
  claim result.chars.list() == chars

  var text = ""
  for char in chars { text.push_char(char) }
  text
}
