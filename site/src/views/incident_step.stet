import ../clock
import ../rules/report { Hazard, Report }
import ../rules/times { time_problem }

pub view IncidentStep(edit report: Report) {
  <div class="fields">
    <label>
      "Short title"
      <input placeholder="Ladder slipped in the stockroom" value={edit @report.title}/>
    </label>
    <label>"Place" <input placeholder="Building and area" value={edit @report.place}/></label>
  </div>
  <div class="fields">
    <label>
      "When it happened" <input type="datetime-local" value={edit @report.happened_at}/>
    </label>
    <div>
      <label>
        "When it became known"
        <input type="datetime-local" aria-describedby="known-hint" value={edit @report.known_at}/>
      </label>
      <small id="known-hint" class="muted">
        "Deadlines run from when a supervisor first heard of it."
      </small>
      if @report.happened_at is not none and @report.known_at is none {
        <button class="small" on.click={@report.known_at = @report.happened_at}>
          "It was known at once"
        </button>
      }
    </div>
  </div>
  if time_problem(@report, clock.now) is some(problem) {
    <p class="alert danger" role="alert">{problem.message}</p>
  }
  <fieldset>
    <legend>"Did any of these happen?"</legend>
    <div class="hazards">
      for hazard in Hazard.all {
        <label>
          <input
            type="checkbox"
            checked={@report.hazards.has(hazard)}
            on.change={@report.set_hazard(hazard, checked)}
          />
          {hazard.label}
        </label>
      }
    </div>
  </fieldset>
}
