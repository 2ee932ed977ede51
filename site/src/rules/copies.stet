// The three copies of a report. Everything that the page shows, prints or saves as one comes from
// `copy_for`.
import ./drafting { draft }
import ./lines { Row }
import ./report { Report }
import ./withheld {
  Withheld, allowed_text_names_nobody, allowed_text_spells_no_name, names_nobody, spells_no_name,
}

pub table Reader | label: Str         | masthead: Str                              | file_name: Str {
  record         | "Full record"      | "Confidential incident record"             | "incident-full-record.txt"
  committee      | "Safety committee" | "Incident report for the safety committee" | "incident-committee.txt"
  board          | "Notice board"     | "Safety notice"                            | "incident-notice-board.txt"
}

// `offset_at` says how far the reader's clocks are ahead of UTC.
pub fn copy_for(reader: Reader, report: Report, offset_at: fn(Moment) -> Duration) -> List<Row> {
  claim if reader != :record {
    every row in result {
      names_nobody(row.line.text(), report) and spells_no_name(row.line.text(), report)
    }
  }

  rows = draft(reader, report, offset_at)
  if reader == :record { return rows }

  withheld = Withheld(report)
  shared = rows.map(row => Row { layout: row.layout, line: withheld.censor(row.line) })
  prove every row in shared {
    names_nobody(row.line.text(), report) and spells_no_name(row.line.text(), report)
  } by {
    allowed_text_names_nobody(withheld, report, row.line.text())
    allowed_text_spells_no_name(withheld, report, row.line.text())
  }

  shared
}
