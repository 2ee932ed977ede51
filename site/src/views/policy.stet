// The sample policy, drawn from the same tables that decide the severity and the notices.
import fields
import icons { Icon }
import extra/data_table
import widgets/dialog
import ../rules/formats { allowance }
import ../rules/reasons { reason_for }
import ../rules/sample { sample }
import ../rules/severity { Severity, grounds }

data Clause { recipient: Text, reason: Text, hours: Int }
pub Clause is fields.Fields

const clauses = sample.terms.recipients.flat_map(recipient => recipient.duties.map(duty => Clause {
  recipient: recipient.name,
  reason: reason_for(duty.condition),
  hours: duty.hours,
}))

pub view Policy(on.close) {
  <dialog.Sheet
    class="policy"
    side={:right}
    aria-label="Sample company policy"
    on.close={on.close()}
  >
    <div class="stack">
      <header>
        <h2>"Sample company policy"</h2>
        <button class="ghost icon" aria-label="Close" on.click={on.close()}>
          <Icon name={icons.x}/>
        </button>
      </header>
      <p class="muted">
        "This policy is made up. Your own company's, and the law where you work, may ask for more."
      </p>
      <hgroup>
        <h3>"How severe is it?"</h3><p>"The highest level that applies is the one that counts."</p>
      </hgroup>
      <Levels/>
      <hgroup>
        <h3>"Who must be told?"</h3>
        <p>
          "Time runs from when the incident became known, through nights and weekends. Where several rows apply to one reader, the shortest counts."
        </p>
      </hgroup>
      <Clauses/>
    </div>
  </dialog.Sheet>
}

view Levels() {
  <dl>
    for severity in Severity.all.reversed() {
      <div data-severity={severity}>
        <dt>{severity.label}</dt>
        for i, ground in grounds if ground.severity(sample.terms) == severity key i {
          <dd>{ground.label(sample.terms)}</dd>
        }
        if severity == :near_miss { <dd>"None of the above"</dd> }
      </div>
    }
  </dl>
}

view Clauses() {
  live columns = [
    data_table.column("recipient", "Who"),
    data_table.column("reason", "Why", cell_class: "wrap"),
    data_table.column("hours", "Within"),
  ]
  live table = data_table.table(
    clauses,
    clause => "{clause.recipient} {clause.hours}",
    @columns,
    default_sort: "hours",
  )

  <data_table.Table table={@table} label="Notices">
    view cell(clause, field) {
      if field == "hours" { {allowance(clause.hours)} } else { {@table.cell_text(clause, field)} }
    }
  </data_table.Table>
}
