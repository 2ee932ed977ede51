import icons { Icon }
import ../rules/formats { dollars }
import ../rules/report { Damage, Report }
import ../rules/trash { Trash }
import ./controls { RemoveButton }
import ./undo_offers { UndoOffers }

pub view DamageStep(edit report: Report) {
  var trash = Trash<Damage>()
  live unpriced = @report.damage.count(damage => damage.cost is none)

  fn add() {
    id = @report.new_row_id()
    @report.damage.push(Damage { id })
    Window.focus("row-{id}")
  }

  for i, damage in @report.damage {
    <div class="item" role="group" aria-label="Item {i + 1}">
      <label class="what">
        "What was damaged" <input id="row-{damage.id}" value={edit @report.damage[i].item}/>
      </label>
      <label class="cost">
        "Estimate in dollars"
        <input id="cost-{damage.id}" inputmode="decimal" value={edit @report.damage[i].cost}/>
      </label>
      <RemoveButton what="item {i + 1}" on.remove={@trash.add(@report.damage.remove(i), i)}/>
    </div>
  }
  if @report.damage.is_empty() {
    <p class="nothing-yet">"No damage is recorded. If there was none, go on to the next step."</p>
  } else {
    <p class="total">
      "Estimated total " <strong>{dollars(@report.damage_cents())}</strong>
      if @unpriced > 0 {
        <small class="muted">" and {@unpriced.with_noun("item", "items")} with no estimate"</small>
      }
    </p>
  }
  <button class="add" on.click={add()}><Icon name={icons.plus}/>"Add a damaged item"</button>
  <UndoOffers news="Item removed" trash={edit @trash} rows={edit @report.damage}/>
}
