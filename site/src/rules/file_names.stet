// What a copy is called when it's downloaded. The name travels with the file, so a shared copy's
// withholds all that the copy does.
import time
import ./copies { Reader }
import ./labels { has_name_with_s }
import ./lines { Row }
import ./report { Report }
import ./slugs { is_tidy, joined, slug_of }
import ./withheld {
  Withheld, allowed_text_names_nobody, allowed_text_spells_no_name, names_nobody, spells_no_name,
}
import ./words { words_of }

const no_title = "incident"

// `rows` is this reader's copy of the report, and `offset_at` is the one that it was made with.
pub fn file_name(
  reader: Reader,
  report: Report,
  rows: [Row],
  offset_at: fn(Moment) -> Duration,
) -> Text {
  claim any base: Text { result == "{base}.txt" and is_tidy(base) }
  claim any stem: Text {
    result == "{stem}-{reader.file_ending}.txt"
      and (reader == :record or is_safe_to_share(stem, report))
  }

  date = if report.happened_at is some(at) { "{time.date(at + offset_at(at))}" } else { "" }
  stem = stem_for(reader, report, date, title_for(reader, report, rows))
  "{joined(stem, reader.file_ending)}.txt"
}

// The bare word "incident" says nothing of a report, even if somebody goes by it.
spec fn is_safe_to_share(stem: Str, report: Report) -> Bool {
  stem == "incident" or (names_nobody(stem, report) and spells_no_name(stem, report))
}

pub proof fn readers_never_share_a_name(
  one: Reader,
  other: Reader,
  report: Report,
  rows: [Row],
  other_rows: [Row],
  offset_at: fn(Moment) -> Duration,
) {
  require one != other
  claim if file_name(one, report, rows, offset_at) returns name
      and file_name(other, report, other_rows, offset_at) returns other_name {
    name != other_name
  }
}

// The record's heading isn't used, since it adds who was meant to what was typed.
fn title_for(reader: Reader, report: Report, rows: [Row]) -> Text {
  if reader == :record or report.title.is_blank() { return report.title }
  heading = rows.first_where(row => row.layout == :title) else panic("every copy has a title")
  heading.line.text()
}

// Dropping an apostrophe, cutting a word or adding the date can spell a name that the copy doesn't
// have, so there are plainer stems to fall back on.
fn stem_for(reader: Reader, report: Report, date: Str, title: Str) -> Text {
  claim is_tidy(result)
  claim reader == :record or is_safe_to_share(result, report)

  (day, slug) = (slug_of(date), slug_of(title))
  subject: Text = if slug.is_empty() { no_title } else { slug }
  if reader == :record { return joined(day, subject) }

  withheld = Withheld(report)
  for stem in [joined(day, subject), subject, joined(day, no_title)] {
    if withheld.allows(stem) and not gains_name_with_s(stem, title, report) {
      proof allowed_text_names_nobody(withheld, report, stem)
      proof allowed_text_spells_no_name(withheld, report, stem)
      return stem
    }
  }

  no_title
}

// "D'Andre's" would give Dandre away. A word that the copy prints, such as "marks", has been
// cleared.
fn gains_name_with_s(stem: Str, title: Str, report: Report) -> Bool {
  printed = words_of(title)
  words_of(stem).any(word => not printed.has(word) and has_name_with_s(word, report))
}
