// Offers to move a report to the policy in force, once it has shown what that would change.
import widgets/dialog
import ../clock
import ../rules/moves { effect_of, move_to }
import ../rules/policy { Policy }
import ../rules/report { Report }
import ./controls { name_and_time }

pub view MoveOffer(edit report: Report, current: Policy) {
  var is_asking = false

  fn move() {
    move_to(edit @report, current, clock.catch_up())
    Window.focus("step-heading")
  }

  <p class="alert offer">
    <span>
      "This report is under {name_and_time(@report.policy)}. New ones take {name_and_time(current)}."
    </span>
    <button class="small" on.click={@is_asking = true}>"Use the current policy"</button>
  </p>
  if @is_asking {
    <dialog.Dialog class="move" aria-labelledby="move-heading" on.close={@is_asking = false}>
      <div class="stack">
        <h2 id="move-heading" tabindex="-1" autofocus>
          "Move this report to “{current.terms.name}”?"
        </h2>
        <ul>
          for i, sentence in effect_of(@report, current).sentences() key i { <li>{sentence}</li> }
        </ul>
        <p class="muted">
          "Every telling is kept, but someone who was told may have to be told again. The full record will list this move."
        </p>
        <footer>
          <button on.click={@is_asking = false}>"Cancel"</button>
          <button class="primary" on.click={move()}>"Move the report"</button>
        </footer>
      </div>
    </dialog.Dialog>
  }
}
