// The policy sheet, drawn from the same terms that decide the severity and the notices.
import browser
import fields
import icons { Icon }
import locale
import uploads
import extra/data_table
import widgets/dialog
import ../clock
import ../in_force
import ../rules/formats { allowance }
import ../rules/policy { Policy, Recipient, Terms }
import ../rules/policy_file { file_name, file_text, read_policy }
import ../rules/policy_form { PolicyForm }
import ../rules/reasons { reason_for }
import ../rules/sample { sample }
import ../rules/severity { Severity, grounds }
import ../rules/vetting { accept }
import ./controls { name_and_time }
import ./policy_editor { PolicyEditor, Problems }

// `policy` is the open report's, or else the one in force.
pub view PolicySheet(policy: Policy, on.close) {
  var form: PolicyForm? = none
  var loaded: Policy? = none
  live title = if @form is not none {
    "Edit the policy in force"
  } else {
    @loaded?.terms.name else policy.terms.name
  }

  fn show(next_form: PolicyForm? = none, next_loaded: Policy? = none) {
    (@form, @loaded) = (next_form, next_loaded)
    Window.focus("policy-heading")
  }

  fn save(next: Policy) {
    in_force.adopt(next)
    show()
  }

  // A stray tap beside the sheet shouldn't cost a whole policy.
  action close() {
    skip if running

    if @form is some(typed) and typed != PolicyForm(in_force.current.terms) {
      if not await dialog.confirm(
        "Discard your changes to the policy?",
        accept: "Discard",
        decline: "Keep editing",
        is_destructive: true,
      ) {
        return
      }
    }

    await on.close()
  }

  <dialog.Sheet class="policy" side={:right} aria-label={@title} on.close={close()}>
    <div class="stack">
      <header>
        <h2 id="policy-heading" tabindex="-1">{@title}</h2>
        <button class="ghost icon" aria-label="Close" on.click={close()}>
          <Icon name={icons.x}/>
        </button>
      </header>
      if @form is some(typed) {
        <PolicyEditor form={edit typed} on.save={save(value)} on.cancel={show()}/>
      } else if @loaded is some(offered) {
        <section class="entry" aria-label="Loaded from a file">
          <p class="standing">
            "This is the policy in the file. If you save it, new reports take it in place of “{in_force.current.terms.name}”. No existing report changes."
          </p>
          <div class="row">
            <button class="primary" on.click={save(accept(offered.terms, clock.catch_up()))}>
              "Save policy"
            </button>
            <button on.click={show()}>"Cancel"</button>
          </div>
        </section>
        <Rules terms={offered.terms}/>
      } else {
        <Origin policy={policy}/>
        <InForce
          shown={policy}
          on.edit={show(next_form: PolicyForm(in_force.current.terms))}
          on.loaded={show(next_loaded: value)}
        />
        <Rules terms={policy.terms}/>
      }
    </div>
  </dialog.Sheet>
}

view Origin(policy: Policy) {
  if policy.saved_at is some(at) { <p class="muted saved">"Saved {locale.date_time(at)}"</p> }
  if policy.is_same_as(sample()) {
    <p class="muted">
      "This policy is made up. Your own company's, and the law where you work, may ask for more."
    </p>
  }
}

// The buttons act on the policy in force, even where the sheet shows a report's.
view InForce(shown: Policy, on.edit, on.loaded: Policy) {
  var problems = List<Text>()

  action load(file: File) {
    restart if running

    @problems = []
    contents = await Files.read_bytes(file) else {
      @problems = ["It couldn't be opened."]
      return
    }

    offered = read_policy(contents) catch refusal {
      @problems = refusal.problems
      return
    }

    await on.loaded(offered)
  }

  action put_back() {
    skip if running

    detail = "New reports will take the sample in place of “{in_force.current.terms.name}”, which is gone unless you've downloaded it. No existing report changes."
    if await dialog.confirm(
      "Put the sample back?",
      detail: detail,
      accept: "Put it back",
      is_destructive: true,
    ) {
      in_force.adopt(sample())
    }
  }

  <section class="entry" aria-label="The policy in force" tabindex="-1">
    <p class="standing" role="status">
      if shown.is_same_as(in_force.current) {
        "This is the policy in force, which new reports take."
      } else {
        "This sheet shows the report's own policy. The one in force, which these buttons are for, is "
        <strong>{name_and_time(in_force.current)}</strong>
        "."
      }
    </p>
    if in_force.cannot_save {
      <p class="alert danger" role="alert">
        "This browser couldn't store the policy in force, so it only lasts until you leave."
      </p>
    }
    <div class="row">
      <button on.click={on.edit()}><Icon name={icons.pencil}/>"Edit"</button>
      <button
        class="ghost"
        on.click={Files.download(File([file_text(in_force.current)], file_name))}
      >
        <Icon name={icons.download}/>"Download"
      </button>
      <uploads.FileButton
        class="ghost"
        accept=".json,application/json"
        multiple={false}
        on.files={for file in value { load(file) }}
      >
        <Icon name={icons.upload}/>"Load a file"
      </uploads.FileButton>
      if in_force.current != sample() or in_force.is_unreadable {
        <button class="ghost" on.click={put_back()}>
          <Icon name={icons.undo_2}/>"Put the sample back"
        </button>
      }
    </div>
    if not @problems.is_empty() {
      <Problems lead="That file wasn't loaded." problems={@problems}/>
    }
  </section>
}

view Rules(terms: Terms) {
  <hgroup>
    <h3>"How severe is it?"</h3><p>"The highest level that applies is the one that counts."</p>
  </hgroup>
  <Levels terms={terms}/>
  <hgroup>
    <h3>"Who must be told?"</h3>
    <p>
      "Time runs from when the incident became known, through nights and weekends. Where several rows apply to one reader, the shortest counts."
    </p>
  </hgroup>
  <Clauses recipients={terms.recipients}/>
  <Names
    caption="Hears of each death"
    recipients={terms.recipients.filter(recipient => recipient.hears_of_each_death)}
  />
  <Names
    caption="Has no rows, so is never told"
    recipients={terms.recipients.filter(recipient => recipient.duties.is_empty())}
  />
}

view Names(caption: Str, recipients: List<Recipient>) {
  if not recipients.is_empty() {
    <p class="names">
      <strong>"{caption}: "</strong>{recipients.map(recipient => recipient.name).join(", ")}
    </p>
  }
}

view Levels(terms: Terms) {
  <dl>
    for severity in Severity.all.reversed() {
      <div data-severity={severity}>
        <dt>{severity.label}</dt>
        for i, ground in grounds if ground.severity(terms) == severity key i {
          <dd>{ground.label(terms)}</dd>
        }
        if severity == :near_miss { <dd>"None of the above"</dd> }
      </div>
    }
  </dl>
}

data Clause { id: Text, recipient: Text, reason: Text, hours: Int }
pub Clause is fields.Fields

fn clauses_of(recipients: [Recipient]) -> List<Clause> {
  var clauses = List<Clause>()
  for recipient in recipients {
    for duty in recipient.duties {
      clauses.push(Clause {
        id: "{clauses.size}",
        recipient: recipient.name,
        reason: reason_for(duty.condition),
        hours: duty.hours,
      })
    }
  }

  clauses
}

view Clauses(recipients: List<Recipient>) {
  live columns = [
    data_table.column("recipient", "Who", cell_class: "wrap"),
    data_table.column("reason", "Why", cell_class: "wrap"),
    data_table.column("hours", "Within"),
  ]
  live table =
    data_table.table(clauses_of(recipients), clause => clause.id, @columns, default_sort: "hours")

  <data_table.Table table={@table} label="Notices" empty="Nobody has to be told">
    view cell(clause, field) {
      if field == "hours" { {allowance(clause.hours)} } else { {@table.cell_text(clause, field)} }
    }
  </data_table.Table>
  if @table.page_count > 1 { <data_table.Footer table={@table}/> }
}
