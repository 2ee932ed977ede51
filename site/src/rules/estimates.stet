// Reads an amount as it's typed. A field that's tied to a number would refuse the dollar sign.
import unicode
import ./report { Cost, Dollars }

pub const good_amount = "30,000"

// `language` is a tag such as "de-AT". Stet's `locale` only knows the mark of the page's language.
pub fn decimal_mark_of(language: Str) -> Text {
  if language.cut('-').0 is "en" | "ar" | "he" | "hi" | "ja" | "ko" | "th" | "zh" {
    "."
  } else {
    ","
  }
}

// `decimal_mark` is the one that the reader's language has. A point is accepted in any language.
pub fn read_cost(typed: Str, decimal_mark: Str = ".") -> Cost? {
  trimmed = unicode.trim(typed)
  amount = with_plain_digits(unicode.trim(trimmed.strip_prefix("$") else trimmed))
  digits = without_thousands(amount) else amount.replace(decimal_mark, ".")

  // "30.000" is far likelier to mean thirty thousand than thirty.
  if digits.cut('.').1 is some(cents) and cents.size == 3 { return none }
  Cost.of(try Dollars.read(digits))
}

// Reads a count, such as "12" or "8,760".
pub fn read_whole(typed: Str) -> Int? {
  number = with_plain_digits(unicode.trim(typed))
  if number.has('.') { return none }
  (without_thousands(number) else number).cut('.').0.to_int()
}

fn with_plain_digits(text: Str) -> Text {
  text.chars.list()
    .map(char => if unicode.digit_value(char) is some(digit) { "{digit}" } else { "{char}" })
    .join("")
}

// This is none unless commas divide the thousands, as in 1,000,000 or India's 10,00,000.
fn without_thousands(amount: Str) -> Text? {
  (whole, cents) = amount.cut('.')
  groups = whole.split(',').list()
  [first, .., last] = groups else return none
  is_grouped = 1 <= (try first.to_int()) <= 999
    and groups[1..].all(group => group.size is 2 | 3)
    and last.size == 3
  if is_grouped { "{groups.join("")}.{cents else ""}" } else { none }
}
