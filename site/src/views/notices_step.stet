import locale
import ../clock
import ../rules/formats { allowance }
import ../rules/notices { Notice, amend_last_telling, notices_of, tell }
import ../rules/report { Report }
import ../rules/times { telling_problem, time_problem }
import ./countdown { Countdown }

pub view NoticesStep(edit report: Report, on.set_time) {
  if time_problem(@report, clock.now) is some(problem) {
    <p class="alert danger">{problem.message}</p>
  }
  <ol class="timeline">
    <li class="origin">
      <When at={@report.known_at}/>
      <div class="stop">
        <div class="who">
          <h3>"The incident became known"</h3>
          <small class="muted">
            "Every deadline runs from here, however late this form is filled in."
          </small>
        </div>
        if @report.known_at is none { <button on.click={on.set_time()}>"Enter the time"</button> }
      </div>
    </li>
    for notice in notices_of(@report) { <NoticeRow notice={notice} report={edit @report}/> }
  </ol>
}

view When(at: Moment?) {
  <p class="when">
    if at is some(moment) {
      <strong>{locale.moment_time(moment)}</strong>
      " "
      <small>"{locale.moment_date(moment, :short_weekday)}, {locale.moment_date(moment)}"</small>
    } else {
      <small>"No time yet"</small>
    }
  </p>
}

view NoticeRow(notice: Notice, edit report: Report) {
  live standing = notice.standing(@report, clock.now)
  live place = @report.tellings.find_where(telling => telling.recipient == notice.recipient)

  fn set_told(is_told: Bool) {
    if is_told {
      tell(edit @report, notice.recipient, clock.catch_up())
    } else {
      @report.tellings.retain(telling => telling.recipient != notice.recipient)
    }
  }

  <li
    class.done={@standing is :told | :told_late(_)}
    class.overdue={@standing is :overdue(_) | :outdated}
  >
    <When at={notice.due}/>
    <div class="stop">
      <div class="who">
        <h3>"{notice.recipient.label} " <Countdown notice={notice} report={@report}/></h3>
        <small class="muted">"Within {allowance(notice.duty.hours)}. {notice.duty.reason}."</small>
      </div>
      if @place is some(i) {
        <input
          type="datetime-local"
          aria-label="{notice.recipient.label} told at"
          value={edit @report.tellings[i].at}
        />
      }
      <label>
        <input
          type="checkbox"
          aria-label="{notice.recipient.label} told"
          checked={@place is not none}
          on.change={set_told(checked)}
        />
        "Told"
      </label>
      if @place is some(i) {
        if telling_problem(@report, @report.tellings[i].at, clock.now) is some(problem) {
          <p class="alert danger" role="alert">{problem.message}</p>
        }
        if @standing == :outdated {
          <p class="alert warning">
            "The incident has become worse since this was ticked."
            <button
              class="small"
              on.click={amend_last_telling(edit @report, notice.recipient, clock.now)}
            >
              "They know the latest"
            </button>
          </p>
        }
      }
    </div>
  </li>
}
