// The form in which a company writes its policy.
import browser
import icons { Icon }
import ../clock
import ../rules/estimates { decimal_mark_of }
import ../rules/policy { Policy, injuries }
import ../rules/policy_form { Kind, PolicyForm, RecipientForm, RowForm }
import ../rules/report { Hazard, Relation }
import ../rules/severity { Severity }
import ../rules/vetting { accept, caption_of, problems_of }
import ./controls { RemoveButton }

pub view PolicyEditor(edit form: PolicyForm, on.save: Policy, on.cancel) {
  var decimal_mark = decimal_mark_of(navigator.language)
  var was_refused = false
  live problems = if @was_refused { problems_of(@form.terms(@decimal_mark)) } else { [] }

  fn save() {
    accepted = accept(@form.terms(@decimal_mark), clock.catch_up()) catch _ {
      @was_refused = true
      return
    }

    on.save(accepted)
  }

  fn add_recipient() {
    Window.focus("recipient-{@form.recipients.size}")
    @form.recipients.push(RecipientForm {
      name: "",
      hears_of_each_death: false,
      rows: [RowForm {}],
    })
  }

  <label>"Policy name" <input autocomplete="off" value={edit @form.name}/></label>
  <Levels form={edit @form}/>
  <hgroup>
    <h3>"Who must be told?"</h3>
    <p>"Where several of a recipient's rows apply, the shortest time counts."</p>
  </hgroup>
  for place in 0..@form.recipients.size {
    <RecipientCard
      place={place}
      recipient={edit @form.recipients[place]}
      on.remove={_ = @form.recipients.remove(place)}
    />
  }
  <button class="add" on.click={add_recipient()}><Icon name={icons.plus}/>"Add a recipient"</button>
  <footer>
    if not @problems.is_empty() {
      <Problems lead="The policy wasn't saved." problems={@problems}/>
    }
    <button on.click={on.cancel()}>"Cancel"</button>
    <button class="primary" on.click={save()}>"Save policy"</button>
  </footer>
}

pub view Problems(lead: Str, problems: List<Text>) {
  <div class="alert danger problems" role="alert" tabindex="0">
    <strong>{lead}</strong>
    <ul>
      for i, problem in problems key i { <li>{problem}</li> }
    </ul>
  </div>
}

view Levels(edit form: PolicyForm) {
  <hgroup>
    <h3>"How severe is it?"</h3><p>"The highest level that applies is the one that counts."</p>
  </hgroup>
  <h4>"Injuries"</h4>
  <div class="fields">
    for harm in injuries {
      <Level label={harm.label} chosen={edit @form.outcomes[harm]}/>
    }
    <label>
      "Serious from this many people hurt"
      <input inputmode="numeric" value={edit @form.serious_when_hurt}/>
    </label>
  </div>
  <h4>"Hazards"</h4>
  <div class="fields">
    for hazard in Hazard.all {
      <Level label={hazard.label} chosen={edit @form.hazards[hazard]}/>
    }
  </div>
  <hgroup><h4>"Total damage, in dollars"</h4><p>"Any damage is at least Minor."</p></hgroup>
  <div class="fields">
    <label>"Moderate from" <input inputmode="decimal" value={edit @form.moderate_damage}/></label>
    <label>"Serious from" <input inputmode="decimal" value={edit @form.serious_damage}/></label>
    <label>"Critical from" <input inputmode="decimal" value={edit @form.critical_damage}/></label>
  </div>
}

view Level(label: Str, edit chosen: Severity) {
  <label>
    {label}
    <select value={edit @chosen}>
      for level in Severity.all { <option value={level.name}>{level.label}</option> }
    </select>
  </label>
}

view RecipientCard(place: Int, edit recipient: RecipientForm, on.remove) {
  live caption = caption_of(@recipient.name, place)

  fn add_row() {
    Window.focus("condition-{place}-{@recipient.rows.size}")
    @recipient.rows.push(RowForm {})
  }

  <div class="entry" role="group" aria-label={@caption} tabindex="-1">
    <div class="removable">
      <label>
        "Recipient {place + 1}"
        <input id="recipient-{place}" autocomplete="off" value={edit @recipient.name}/>
      </label>
      <RemoveButton what={@caption} on.remove={on.remove()}/>
    </div>
    <label>
      <input type="checkbox" checked={edit @recipient.hears_of_each_death}/>"Hears of each death"
    </label>
    for i in 0..@recipient.rows.size {
      name = "{@caption}, row {i + 1}"
      <div class="removable duty" role="group" aria-label={name}>
        <Row place={place} index={i} row={edit @recipient.rows[i]}/>
        <RemoveButton what={name} on.remove={_ = @recipient.rows.remove(i)}/>
      </div>
    }
    if @recipient.rows.is_empty() { <p class="muted">"With no rows, they're never told."</p> }
    <button class="add" aria-label="Add a row for {@caption}" on.click={add_row()}>
      <Icon name={icons.plus}/>"Add a row"
    </button>
  </div>
}

view Row(place: Int, index: Int, edit row: RowForm) {
  <div class="fields">
    <label>
      "Row {index + 1}: condition"
      <select id="condition-{place}-{index}" value={edit @row.kind}>
        for kind in Kind.all { <option value={kind.name}>{kind.label}</option> }
      </select>
    </label>
    match @row.kind {
      :every_incident => {}
      :severity => <Level label="Severity" chosen={edit @row.severity}/>
      :hazard => <label>
        "Hazard"
        <select value={edit @row.hazard}>
          for hazard in Hazard.all { <option value={hazard.name}>{hazard.label}</option> }
        </select>
      </label>
      :damage => <label>
        "Amount in dollars" <input inputmode="decimal" value={edit @row.amount}/>
      </label>
      :outcome => {
        <label>
          "Outcome"
          <select value={edit @row.harm}>
            for harm in injuries { <option value={harm.name}>{harm.label}</option> }
          </select>
        </label>
        <label>
          "For"
          <select value={edit @row.relation}>
            <option value="">"Anyone"</option>
            for relation in Relation.all {
              <option value={relation.name}>"{relation.label}s"</option>
            }
          </select>
        </label>
      }
    }
    <label>"Hours" <input inputmode="numeric" value={edit @row.hours}/></label>
  </div>
}
