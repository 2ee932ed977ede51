import locale
import ../clock
import ../rules/formats { allowance, span }
import ../rules/lateness { lateness }
import ../rules/notices { Notice, notices_of }
import ../rules/reasons { reason_for }
import ../rules/report { Report }
import ../rules/telling { Telling, amend_last_telling, former_recipients, tell }
import ../rules/telling_again { news_for }
import ../rules/times { telling_problem, time_problem }
import ../rules/trash { Trash }
import ./controls { RemoveButton }
import ./countdown { Countdown }
import ./undo_offers { UndoOffers }

pub view NoticesStep(edit report: Report, on.set_time) {
  var trash = Trash<Telling>()
  live notices = notices_of(@report)

  fn remove(place: Int) { @trash.add(@report.tellings.remove(place), place) }

  if time_problem(@report, clock.now) is some(problem) {
    <p class="alert danger">{problem.message}</p>
  }
  if @notices.is_empty() { <p class="nothing-yet">"Nobody has to be told"</p> }
  <ol class="timeline">
    <li class="origin">
      <When at={@report.known_at}/>
      <div class="stop">
        <div class="who">
          <h3>"The incident became known"</h3>
          <small class="muted">
            "Every deadline runs from here, however late this form is filled in."
          </small>
        </div>
        if @report.known_at is none { <button on.click={on.set_time()}>"Enter the time"</button> }
      </div>
    </li>
    for notice in @notices key notice.recipient.name {
      <NoticeRow notice={notice} report={edit @report} on.remove={remove(value)}/>
    }
    for recipient in former_recipients(@report) {
      <li>
        <p class="when"><small>"No deadline"</small></p>
        <div class="stop">
          <div class="who">
            <h3>"{recipient} " <span class="badge">"No longer required"</span></h3>
            <small class="muted">
              "As the report now stands, this notice is no longer required."
            </small>
          </div>
          <Tellings recipient={recipient} report={edit @report} on.remove={remove(value)}/>
        </div>
      </li>
    }
  </ol>
  <UndoOffers news="Telling removed" trash={edit @trash} rows={edit @report.tellings}/>
}

view When(at: Moment?) {
  <p class="when">
    if at is some(moment) {
      <strong>{locale.moment_time(moment)}</strong>
      " "
      <small>"{locale.moment_date(moment, :short_weekday)}, {locale.moment_date(moment)}"</small>
    } else {
      <small>"No time yet"</small>
    }
  </p>
}

fn places_of(recipient: Str, report: Report) -> List<Int> {
  List
    .filled_by(report.tellings.size, place => Int(place))
    .filter(place => report.tellings[place].is_to(recipient))
}

view NoticeRow(notice: Notice, edit report: Report, on.remove: Int) {
  live standing = notice.standing(@report, clock.now)
  live places = places_of(notice.recipient.name, @report)

  fn tell_now() { tell(edit @report, notice.recipient, clock.catch_up()) }

  <li
    class.done={@standing is :told | :told_late(_)}
    class.overdue={@standing is :overdue(_) | :outdated}
  >
    <When at={notice.due}/>
    <div class="stop">
      <div class="who">
        <h3>"{notice.recipient.name} " <Countdown notice={notice} report={@report}/></h3>
        <small class="muted">
          "Within {allowance(notice.duty.hours)}. {reason_for(notice.duty.condition)}."
        </small>
      </div>
      <label>
        // Several tellings are removed one at a time, so that one click can't erase them all.
        <input
          type="checkbox"
          aria-label="{notice.recipient.name} told"
          checked={not @places.is_empty()}
          disabled={@places.size > 1}
          on.change={if checked { tell_now() } else { on.remove(@places[0]) }}
        />
        "Told"
      </label>
      <Tellings
        recipient={notice.recipient.name}
        report={edit @report}
        on.remove={on.remove(value)}
      />
      if @standing == :outdated {
        <p class="alert warning">
          {news_for(@report, notice.recipient, clock.now).on_page()}
          <span class="choices">
            <button class="small" on.click={tell_now()}>"Told again"</button>
            <button
              class="small"
              on.click={amend_last_telling(edit @report, notice.recipient, clock.catch_up())}
            >
              "They already knew"
            </button>
          </span>
        </p>
      }
    </div>
  </li>
}

// These stay in the order that they were entered in, so that none moves while its time is typed.
view Tellings(recipient: Str, edit report: Report, on.remove: Int) {
  for i, place in places_of(recipient, @report) key i {
    telling = @report.tellings[place]
    name = "{recipient} telling {i + 1}"
    <div class="telling" role="group" aria-label={name}>
      <input
        type="datetime-local"
        aria-label={if i == 0 { "{recipient} told at" } else { "{recipient} told at ({i + 1})" }}
        value={edit @report.tellings[place].at}
      />
      <small class="covered">
        "{telling.severity.label}, {telling.worst_harm.label} "
        if lateness(@report, place, clock.now) is some(by) {
          <span class="badge warning">"{span(by)} late"</span>
        }
      </small>
      <RemoveButton what={name} on.remove={on.remove(place)}/>
      if telling_problem(@report, telling.at, clock.now) is some(problem) {
        <p class="alert danger" role="alert">{problem.message}</p>
      }
    </div>
  }
}
