import browser
import icons { Icon }
import widgets/toasts
import ../rules/estimates { decimal_mark_of, good_amount, read_cost }
import ../rules/formats { dollars }
import ../rules/report { Cost, Damage, Report }
import ../rules/trash { Trash }
import ./controls { RemoveButton }
import ./undo_offers { UndoOffers }

pub view DamageStep(edit report: Report) {
  var trash = Trash<Damage>()
  live unpriced = @report.damage.count(damage => damage.cost is none)

  fn add() {
    id = @report.new_row_id()
    @report.damage.push(Damage { id })
    Window.focus("row-{id}")
  }

  for i, damage in @report.damage {
    <div class="item" role="group" aria-label="Item {i + 1}">
      <label class="what">
        "What was damaged" <input id="row-{damage.id}" value={edit @report.damage[i].item}/>
      </label>
      <Estimate id={damage.id} cost={edit @report.damage[i].cost}/>
      <RemoveButton what="item {i + 1}" on.remove={@trash.add(@report.damage.remove(i), i)}/>
    </div>
  }
  if @report.damage.is_empty() {
    <p class="nothing-yet">"No damage is recorded. If there was none, go on to the next step."</p>
  } else {
    <p class="total">
      "Estimated total " <strong>{dollars(@report.damage_cents())}</strong>
      if @unpriced > 0 {
        <small class="muted">" and {@unpriced.with_noun("item", "items")} with no estimate"</small>
      }
    </p>
  }
  <button class="add" on.click={add()}><Icon name={icons.plus}/>"Add a damaged item"</button>
  <UndoOffers news="Item removed" trash={edit @trash} rows={edit @report.damage}/>
}

const advice = "Enter an amount of 0 or more, such as {good_amount}."

fn as_typed(cost: Cost?) -> Text { cost.map(amount => "{amount}") else "" }

view Estimate(id: Int, edit cost: Cost?) {
  var decimal_mark = decimal_mark_of(navigator.language)
  var typed = as_typed(@cost)
  live amount = read_cost(@typed, decimal_mark: @decimal_mark)
  live is_refused = not @typed.is_blank() and @amount is none

  task follow_other_tabs {
    restart on @cost

    if @amount != @cost { @typed = as_typed(@cost) }
  }

  <label class="cost">
    "Estimate in dollars"
    <input
      id="cost-{id}"
      inputmode="decimal"
      aria-invalid={@is_refused}
      value={edit @typed}
      on.input={@cost = @amount}
      // A toast is still there if the field was left for another step.
      on.change={
        if @is_refused {
          toasts.show("“{@typed}” wasn't saved. {advice}", kind: :error)
        }
      }
    />
  </label>
  if @is_refused { <small class="advice danger">{advice}</small> }
}
