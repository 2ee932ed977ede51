// What the policy makes of the report so far.
import ../rules/notices { notices_of }
import ../rules/report { Report }
import ../rules/severity { Severity, deciding_grounds, severity_of }
import ./countdown { Countdown }

pub view Summary(report: Report) {
  <aside aria-label="Summary">
    <Rating report={report}/>
    <section class="panel">
      <h2 class="eyebrow">"Who must be told"</h2>
      <ul class="recipients">
        for notice in notices_of(report) {
          <li>"{notice.recipient.label} "<Countdown notice={notice} report={report}/></li>
        }
      </ul>
    </section>
  </aside>
}

view Rating(report: Report) {
  live severity = severity_of(report)

  <section class="panel" data-severity={@severity}>
    <h2 class="eyebrow">"Severity"</h2>
    <p class="rating" role="status">{@severity.label}</p>
    <div class="gauge" aria-hidden="true">
      for level in Severity.all { <span class.lit={@severity.is_at_least(level)}></span> }
    </div>
    <ul class="grounds muted">
      for ground in deciding_grounds(report) { <li>{ground.label}</li> }
      if @severity == :near_miss { <li>"No harm or damage is recorded"</li> }
    </ul>
  </section>
}
