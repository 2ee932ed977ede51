import icons { Icon }
import widgets/menus
import ../rules/answers { Meaning, answer }
import ../rules/directions { direction_of }
import ../rules/passages { Match, Passage, open_question_count }
import ../rules/questions { choices_for, describe, unmatched_capitals }
import ../rules/report { Report }
import ./controls { hue_of }
import ./question { Question }

pub view NamesStep(edit report: Report, passages: List<Passage>) {
  live matches = passages.flat_map(passage => passage.matches())
  live open = open_question_count(passages)
  live capitals = unmatched_capitals(passages)

  if @matches.is_empty() {
    <p class="nothing-yet">"No listed person was found in what you've written."</p>
  } else {
    <p class="progress" class.success={@open == 0} role="status">
      if @open == 0 {
        <Icon name={icons.circle_check}/>"Every match is settled."
      } else {
        "{@open.with_noun("question", "questions")} to answer. Until then, shared copies hide those words."
      }
    </p>
  }
  for found in @matches if not found.is_routine() key found.spot {
    <Question found={found} report={@report} on.answer={answer(edit @report, found.spot, value)}/>
  }
  if not @capitals.is_empty() {
    <p class="capitals">
      <strong>"Did you leave anyone off the list? "</strong>
      "These capitalized words match nobody, and will be printed: {@capitals.join(", ")}."
    </p>
  }
  if not @matches.is_empty() {
    <hgroup>
      <h3>"Everything that was found"</h3><p>"Click a name to change who it means."</p>
    </hgroup>
    <dl>
      for passage in passages if not passage.matches().is_empty() {
        <dt class="eyebrow">{passage.heading}</dt>
        <dd dir={direction_of(passage.prose())}>
          for i, part in passage.parts key i {
            match part {
              :prose(text) => "{text}"
              :name(found) => <Highlight
                found={found}
                report={@report}
                on.answer={answer(edit @report, found.spot, value)}
              />
            }
          }
        </dd>
      }
    </dl>
  }
}

view Highlight(found: Match, report: Report, on.answer: Meaning) {
  <menus.Menu
    class="plain highlight"
    data-hue={if found.meaning is some(:person(number)) { hue_of(number) }}
    data-open={if found.meaning is none { "yes" }}
  >
    view label() { {found.spot.mention.text} }
    for meaning in choices_for(found, report.people.keys()) key meaning {
      <menus.RadioItem checked={found.meaning == meaning} on.click={on.answer(meaning)}>
        {describe(meaning, report)}
      </menus.RadioItem>
    }
  </menus.Menu>
}
