// The policy sheet, drawn from the same terms that decide the severity and the notices.
import fields
import icons { Icon }
import locale
import extra/data_table
import widgets/dialog
import ../rules/formats { allowance }
import ../rules/policy { Policy, Recipient, Terms }
import ../rules/reasons { reason_for }
import ../rules/sample { sample }
import ../rules/severity { Severity, grounds }

// `policy` is the open report's, or else the one in force.
pub view PolicySheet(policy: Policy, on.close) {
  <dialog.Sheet class="policy" side={:right} aria-label={policy.terms.name} on.close={on.close()}>
    <div class="stack">
      <header>
        <h2>{policy.terms.name}</h2>
        <button class="ghost icon" aria-label="Close" on.click={on.close()}>
          <Icon name={icons.x}/>
        </button>
      </header>
      if policy.saved_at is some(at) { <p class="muted saved">"Saved {locale.date_time(at)}"</p> }
      if policy.is_same_as(sample) {
        <p class="muted">
          "This policy is made up. Your own company's, and the law where you work, may ask for more."
        </p>
      }
      <Rules terms={policy.terms}/>
    </div>
  </dialog.Sheet>
}

view Rules(terms: Terms) {
  <hgroup>
    <h3>"How severe is it?"</h3><p>"The highest level that applies is the one that counts."</p>
  </hgroup>
  <Levels terms={terms}/>
  <hgroup>
    <h3>"Who must be told?"</h3>
    <p>
      "Time runs from when the incident became known, through nights and weekends. Where several rows apply to one reader, the shortest counts."
    </p>
  </hgroup>
  <Clauses recipients={terms.recipients}/>
  <Names
    caption="Hears of each death"
    recipients={terms.recipients.filter(recipient => recipient.hears_of_each_death)}
  />
  <Names
    caption="Has no rows, so is never told"
    recipients={terms.recipients.filter(recipient => recipient.duties.is_empty())}
  />
}

view Names(caption: Str, recipients: List<Recipient>) {
  if not recipients.is_empty() {
    <p class="names">
      <strong>"{caption}: "</strong>{recipients.map(recipient => recipient.name).join(", ")}
    </p>
  }
}

view Levels(terms: Terms) {
  <dl>
    for severity in Severity.all.reversed() {
      <div data-severity={severity}>
        <dt>{severity.label}</dt>
        for i, ground in grounds if ground.severity(terms) == severity key i {
          <dd>{ground.label(terms)}</dd>
        }
        if severity == :near_miss { <dd>"None of the above"</dd> }
      </div>
    }
  </dl>
}

data Clause { id: Text, recipient: Text, reason: Text, hours: Int }
pub Clause is fields.Fields

fn clauses_of(recipients: [Recipient]) -> List<Clause> {
  var clauses = List<Clause>()
  for recipient in recipients {
    for duty in recipient.duties {
      clauses.push(Clause {
        id: "{clauses.size}",
        recipient: recipient.name,
        reason: reason_for(duty.condition),
        hours: duty.hours,
      })
    }
  }

  clauses
}

view Clauses(recipients: List<Recipient>) {
  live columns = [
    data_table.column("recipient", "Who", cell_class: "wrap"),
    data_table.column("reason", "Why", cell_class: "wrap"),
    data_table.column("hours", "Within"),
  ]
  live table =
    data_table.table(clauses_of(recipients), clause => clause.id, @columns, default_sort: "hours")

  <data_table.Table table={@table} label="Notices" empty="Nobody has to be told">
    view cell(clause, field) {
      if field == "hours" { {allowance(clause.hours)} } else { {@table.cell_text(clause, field)} }
    }
  </data_table.Table>
  if @table.page_count > 1 { <data_table.Footer table={@table}/> }
}
