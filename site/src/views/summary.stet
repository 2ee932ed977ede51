// What the policy makes of the report so far, and what it still lacks.
import icons { Icon }
import ../clock
import ../rules/notices { notices_of, outstanding_notices }
import ../rules/omissions { Omission }
import ../rules/report { Report }
import ../rules/severity { Severity, deciding_grounds, severity_of }
import ../rules/steps { Step }
import ./countdown { Countdown }

pub view Summary(report: Report, omissions: List<Omission>, on.go: Step) {
  live notices = notices_of(report)

  <aside aria-label="Summary">
    <Rating report={report}/>
    <section class="panel">
      <h2 class="eyebrow">"Who must be told"</h2>
      <ul class="recipients">
        for notice in @notices key notice.recipient.name {
          <li>"{notice.recipient.name} "<Countdown notice={notice} report={report}/></li>
        }
      </ul>
      if @notices.is_empty() { <p class="muted">"Nobody has to be told"</p> }
    </section>
    if not omissions.is_empty() {
      <section class="panel">
        <h2 class="eyebrow">"Still to do"</h2>
        <ul class="omissions">
          for omission in omissions {
            <li>
              <Icon name={icons.circle_dashed}/>
              <button class="link" on.click={on.go(omission.step)}>{omission.label}</button>
            </li>
          }
        </ul>
      </section>
    }
  </aside>
}

// On a narrow screen the summary is below the form, so this keeps its gist at the top.
pub view Gist(report: Report) {
  severity = severity_of(report)

  <p class="gist" data-severity={severity}>
    <strong>"{severity.label} "</strong>
    if outstanding_notices(report, clock.now).first() is some(notice) {
      "{notice.recipient.name} " <Countdown notice={notice} report={report}/>
    } else if notices_of(report).is_empty() {
      "Nobody has to be told"
    } else {
      "Everyone has been told"
    }
  </p>
}

view Rating(report: Report) {
  live severity = severity_of(report)

  <section class="panel" data-severity={@severity}>
    <h2 class="eyebrow">"Severity"</h2>
    <p class="rating" role="status">{@severity.label}</p>
    <div class="gauge" aria-hidden="true">
      for level in Severity.all { <span class.lit={@severity.is_at_least(level)}></span> }
    </div>
    <ul class="grounds muted">
      for ground in deciding_grounds(report) { <li>{ground}</li> }
      if @severity == :near_miss { <li>"No harm or damage is recorded"</li> }
    </ul>
  </section>
}
