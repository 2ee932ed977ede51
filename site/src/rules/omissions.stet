// What a report still lacks. None of it stops a copy from being made, since a notice can't wait.
import ./passages { Passage, open_question_count }
import ./report { Report }
import ./steps { Step }

pub table Omission | step: Step | label: Str {
  title            | :incident  | "Give it a title and a place"
  happened_at      | :incident  | "Say when it happened"
  known_at         | :incident  | "Say when it became known"
  people           | :people    | "Give everyone's name and role"
  author           | :people    | "Say who is writing this"
  events           | :events    | "Describe what happened"
  costs            | :damage    | "Estimate each item's cost"
  actions          | :follow_up | "Add a follow-up action"
  owners           | :follow_up | "Give each action an owner and a date"
  answers          | :names     | "Answer the questions about names"
}

pub fn omissions_of(report: Report, passages: [Passage]) -> List<Omission> {
  actions = report.follow_ups.filter(follow_up => not follow_up.text.is_blank())
  Omission.all.filter(omission => match omission {
    :title => report.title.is_blank() or report.place.is_blank()
    :happened_at => report.happened_at is none
    :known_at => report.known_at is none
    :people => report.people.is_empty()
      or report.people.any((_, person) => person.name.is_blank() or person.role.is_blank())
    :author => report.author is none
    :events => report.events.all(event => event.text.is_blank())
    :costs => report.damage.any(damage => damage.cost is none)
    :actions => actions.is_empty()
    :owners => actions.any(follow_up => follow_up.owner is none or follow_up.due is none)
    :answers => open_question_count(passages) > 0
  })
}
