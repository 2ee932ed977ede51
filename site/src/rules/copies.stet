// The three copies of a report. Everything that the page shows, prints or saves as one comes from
// `copy_for`.
import ./blanking { has_only_blanked }
import ./copy_claims { is_for, reproduces }
import ./drafting { draft }
import ./free_texts { Source, is_written }
import ./lines { Line, Row }
import ./report { Person, Report }
import ./withheld {
  Withheld, allowed_text_names_nobody, allowed_text_spells_no_name, names_nobody, spells_no_name,
  text_that_names_nobody_is_allowed,
}

pub table Reader | label: Str         | masthead: Str                              | file_ending: Str {
  record         | "Full record"      | "Confidential incident record"             | "full-record"
  committee      | "Safety committee" | "Incident report for the safety committee" | "committee"
  board          | "Notice board"     | "Safety notice"                            | "notice-board"
}

// `now` decides which tellings count yet, and `offset_at` says how far the reader's clocks are
// ahead of UTC.
pub fn copy_for(
  reader: Reader,
  report: Report,
  now: Moment,
  offset_at: fn(Moment) -> Duration,
) -> List<Row> {
  claim if reader != :record {
    every row in result {
      names_nobody(row.line.text(), report) and spells_no_name(row.line.text(), report)
    }
  }

  claim if reader == :record {
    keeps_all(result, report)
  } else {
    keeps_all_but_names(result, reader, report.without_injuries())
  }

  if reader == :record { return draft(reader, report, now, offset_at) }
  shared_copy(reader, report.without_injuries(), now, offset_at)
}

spec fn keeps_all(rows: [Row], report: Report) -> Bool {
  every source: Source {
    every text: Text {
      if is_written(report, source, text) {
        any row in rows { reproduces(row.line, source, text, :record, report) }
      }
    }
  }
}

spec fn keeps_all_but_names(rows: [Row], reader: Reader, report: Report) -> Bool {
  opaque
  every source: Source {
    every text: Text {
      if is_written(report, source, text) and is_for(source, reader) {
        any drafted: Line {
          reproduces(drafted, source, text, reader, report)
            and any row in rows { is_censored_from(row.line, drafted, report) }
        }
      }
    }
  }
}

// A line is only touched if it still has a name in it, after the labels have been put in.
spec fn is_censored_from(line: Line, drafted: Line, report: Report) -> Bool {
  opaque
  line == drafted
    or (not names_nobody(drafted.text(), report)
      and (has_only_blanked(line, drafted, Withheld(report).all_words) or line.pieces.is_empty()))
}

// An injury's description is "for the full record only". Whatever is written there, for any number
// of people, a shared copy comes out exactly the same.
pub proof fn shared_copies_ignore_injuries(
  reader: Reader,
  one: Report,
  other: Report,
  now: Moment,
  offset_at: fn(Moment) -> Duration,
) {
  require reader != :record
  require identical(other, Report { ..one, people: other.people })
  require other.people.keys() == one.people.keys()
  require every number, person in one.people {
    other.people.get(number) is some(twin) and twin == Person { ..person, injury: twin.injury }
  }

  claim copy_for(reader, one, now, offset_at) == copy_for(reader, other, now, offset_at)

  maps_go_by_entries()
  prove identical(one.without_injuries(), other.without_injuries())
}

fn shared_copy(
  reader: Reader,
  report: Report,
  now: Moment,
  offset_at: fn(Moment) -> Duration,
) -> List<Row> {
  claim every row in result {
    names_nobody(row.line.text(), report) and spells_no_name(row.line.text(), report)
  }

  claim keeps_all_but_names(result, reader, report)

  rows = draft(reader, report, now, offset_at)
  withheld = Withheld(report)
  shared = rows.map(row => Row { layout: row.layout, line: withheld.censor(row.line) })
  prove every row in shared {
    names_nobody(row.line.text(), report) and spells_no_name(row.line.text(), report)
  } by {
    allowed_text_names_nobody(withheld, report, row.line.text())
    allowed_text_spells_no_name(withheld, report, row.line.text())
  }

  prove every i, row in rows { is_censored_from(shared[i].line, row.line, report) } by {
    text_that_names_nobody_is_allowed(withheld, report, row.line.text())
  }

  shared
}
