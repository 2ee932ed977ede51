// The fields of a report in which the supervisor may write about people.
import ./report { Report }

// The free text that goes into a shared copy. A row is known by its id.
pub type Source = title | place | event(Int) | damage(Int) | cause | follow_up(Int)

pub data FreeText { source: Source, heading: Text, text: Text }

// The report has this text in that field.
pub spec fn is_written(report: Report, source: Source, text: Text) -> Bool {
  not text.is_blank() and match source {
    :title => text == report.title
    :place => text == report.place
    :event(id) => any event in report.events { event.id == id and event.text == text }
    :damage(id) => any damage in report.damage { damage.id == id and damage.item == text }
    :cause => text == report.cause
    :follow_up(id) => any row in report.follow_ups { row.id == id and row.text == text }
  }
}

pub fn free_texts(report: Report) -> List<FreeText> {
  claim every source: Source {
    every text: Text {
      if is_written(report, source, text) {
        any field in result { field.source == source and field.text == text }
      }
    }
  }

  var texts: List<FreeText> = [
    FreeText { source: :title, heading: "Title", text: report.title },
    FreeText { source: :place, heading: "Place", text: report.place },
  ]
  for i, event in report.events {
    texts.push(FreeText { source: :event(event.id), heading: "Event {i + 1}", text: event.text })
  }

  for i, row in report.damage {
    texts.push(FreeText { source: :damage(row.id), heading: "Damage {i + 1}", text: row.item })
  }

  texts.push(FreeText { source: :cause, heading: "Cause", text: report.cause })
  for i, row in report.follow_ups {
    texts.push(FreeText { source: :follow_up(row.id), heading: "Action {i + 1}", text: row.text })
  }

  texts
}
