import icons { Icon }
import locale
import ../clock
import ../rules/report { FollowUp, Report }
import ../rules/trash { Trash }
import ./controls { PersonSelect, RemoveButton }
import ./undo_offers { UndoOffers }

pub view FollowUpStep(edit report: Report) {
  var trash = Trash<FollowUp>()

  fn add() {
    id = @report.new_row_id()
    @report.follow_ups.push(FollowUp { id })
    Window.focus("row-{id}")
  }

  <label>"Why it happened" <textarea value={edit @report.cause}></textarea></label>
  for i, follow_up in @report.follow_ups {
    <section class="entry" aria-label="Action {i + 1}">
      <div class="task">
        <label>
          "Action {i + 1}" <input id="row-{follow_up.id}" value={edit @report.follow_ups[i].text}/>
        </label>
        <RemoveButton
          what="action {i + 1}"
          on.remove={@trash.add(@report.follow_ups.remove(i), i)}
        />
      </div>
      <div class="fields">
        <PersonSelect
          label="Who will do it"
          report={@report}
          chosen={follow_up.owner}
          on.choose={@report.follow_ups[i].owner = value}
        />
        <label>"By when" <input type="date" value={edit @report.follow_ups[i].due}/></label>
        <div class="row">
          <label><input type="checkbox" checked={edit @report.follow_ups[i].is_done}/>"Done"</label>
          if is_overdue(follow_up, clock.now) { <span class="badge danger">"Overdue"</span> }
        </div>
      </div>
    </section>
  }
  if @report.follow_ups.is_empty() {
    <p class="nothing-yet">"What would stop this from happening again?"</p>
  }
  <button class="add" on.click={add()}><Icon name={icons.plus}/>"Add an action"</button>
  <UndoOffers news="Action removed" trash={edit @trash} rows={edit @report.follow_ups}/>
}

fn is_overdue(follow_up: FollowUp, now: Moment) -> Bool {
  not follow_up.is_done
    and follow_up.due is some(due)
    and locale.local_date(now) is some(today)
    and due < today
}
