// A question stays where it is once it's answered, so a double click can't answer the next one.
import ../rules/answers { Meaning }
import ../rules/doubts { Doubt }
import ../rules/passages { Match }
import ../rules/questions { choices_for, describe }
import ../rules/report { Report }
import ../rules/withheld { Withheld }

pub view Question(found: Match, report: Report, on.answer: Meaning) {
  mention = found.spot.mention
  doubt: Doubt? = if mention.doubt is none and found.is_disputed {
    :overruled
  } else {
    mention.doubt
  }

  <section class="entry question" class.open={found.meaning is none}>
    <header>
      <h3>"Who is “{mention.text}”?"</h3>
      <small class="muted">{doubt?.explanation else "You changed this match."}</small>
    </header>
    <p class="sentence">{mention.before}<mark>{mention.text}</mark>{mention.after}</p>
    <div class="row" role="group" aria-label="Who “{mention.text}” is">
      for i, meaning in choices_for(found, mention.candidates) key i {
        <button aria-pressed={found.meaning == meaning} on.click={on.answer(meaning)}>
          {describe(meaning, report)}
        </button>
      }
    </div>
    match found.meaning {
      some(:wording(text)) => {
        <label>
          "In shared copies, write" <input value={text} on.input={on.answer(:wording(value))}/>
        </label>
        if not Withheld(report).allows(text) {
          <p class="alert warning">
            "This is spelled like a listed name, so it would be blanked out. Try another word."
          </p>
        }
      }
      some(:unlisted) => <small class="muted">
        "Shared copies say “another person”. Add them under People to give them a label of their own."
      </small>
      else => {}
    }
  </section>
}
