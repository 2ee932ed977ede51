import ../clock
import ../rules/formats { allowance, span }
import ../rules/notices { Notice }
import ../rules/report { Report }

// A deadline that's this close is shown as a warning.
const soon = 8h

pub view Countdown(notice: Notice, report: Report) {
  match notice.standing(report, clock.now) {
    :undated => <span class="badge">"Within {allowance(notice.duty.hours)}"</span>
    :open(left) => <span class="badge" class.warning={left <= soon}>"{span(left)} left"</span>
    :overdue(by) => <span class="badge danger">"{span(by)} overdue"</span>
    :outdated => <span class="badge danger">"Tell again"</span>
    :told => <span class="badge success">"Told"</span>
    :told_late(by) => <span class="badge warning">"Told {span(by)} late"</span>
  }
}
