// The first screen, which says what the page is for and lists the saved reports.
import icons { Icon }
import ../cabinet
import ../clock
import ../in_force
import ../rules/example { example_report }
import ../rules/report { Report }
import ./report_list { ReportList }

pub view Home() {
  <section class="welcome" class.compact={not cabinet.reports.is_empty()}>
    <div class="stack">
      <p class="eyebrow">"Workplace incident report"</p>
      <h1>"Write it once. Tell the right people in time."</h1>
      <p class="pitch">
        "Record what happened in your own words. The form rates the incident, lists who must be told and by when, and prepares copies to share with the names taken out."
      </p>
      <div class="row">
        <button class="primary" on.click={cabinet.start(Report { policy: in_force.current })}>
          <Icon name={icons.plus}/>"Start a report"
        </button>
        <button on.click={cabinet.start(example_report(clock.catch_up()))}>"Try an example"</button>
      </div>
      <small class="row muted"><Icon name={icons.lock}/>"Everything stays in this browser."</small>
    </div>
    <Illustration/>
  </section>
  if cabinet.unreadable_count > 0 {
    <p class="alert warning">
      "{cabinet.unreadable_count.with_noun("saved report", "saved reports")} couldn't be read."
    </p>
  }
  if cabinet.reports.is_empty() { <Promises/> } else { <ReportList/> }
}

view Illustration() {
  <div class="illustration">
    <figure>
      <figcaption class="eyebrow">"You write"</figcaption>
      <p>
        <u>"Sammy"</u>
        " clipped the rack, and falling cartons knocked "
        <u>"Marta"</u>
        " to the floor."
      </p>
    </figure>
    <figure class="pinned">
      <figcaption class="eyebrow">"The notice board reads"</figcaption>
      <p>
        <b>"Forklift driver 2"</b>
        " clipped the rack, and falling cartons knocked "
        <b>"Order picker 1"</b>
        " to the floor."
      </p>
    </figure>
    <p class="reminder"><Icon name={icons.alarm_clock}/>"Tell the site manager within 24 hours"</p>
  </div>
}

view Promises() {
  <div class="promises">
    <section>
      <h2><Icon name={icons.gauge}/>"A severity, with its reasons"</h2>
      <p>
        "From near miss to critical, by your company's policy or a sample. Adding a worse outcome never lowers it."
      </p>
    </section>
    <section>
      <h2><Icon name={icons.alarm_clock}/>"Deadlines that don't slip"</h2>
      <p>
        "Each one runs from when the incident became known, however late the form is filled in."
      </p>
    </section>
    <section>
      <h2><Icon name={icons.eye_off}/>"Roles in place of names"</h2>
      <p>
        "Everyone you list gets one label, which covers their nicknames too. If a match is unclear, you're asked."
      </p>
    </section>
  </div>
}
