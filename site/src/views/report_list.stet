// The saved reports, with the most pressing deadline first.
import fields
import icons { Icon }
import locale
import extra/data_table
import ../cabinet
import ../clock
import ../rules/notices { outstanding_notices }
import ../rules/report { Report }
import ../rules/severity { Severity, severity_of }

data Entry {
  id: Text,
  title: Text,
  severity: Severity,
  happened_at: Moment?,
  to_tell: Int,
  next_due: Moment?,
}

pub Entry is fields.Fields

fn entry_for(id: Str, report: Report, now: Moment) -> Entry {
  outstanding = outstanding_notices(report, now)
  Entry {
    id,
    title: report.heading(),
    severity: severity_of(report),
    happened_at: report.happened_at,
    to_tell: outstanding.size,
    next_due: outstanding.first()?.due,
  }
}

pub view ReportList() {
  live entries = cabinet.reports.map((id, report) => entry_for(id, report, clock.now))
  live columns = [
    data_table.column("title", "Incident", cell_class: "wrap"),
    data_table.column("severity", "Severity"),
    data_table.column("happened_at", "Happened"),
    data_table.column("to_tell", "Still to tell"),
    data_table.column("next_due", "Next deadline"),
    data_table.actions_column("Actions"),
  ]
  live table = data_table.table(@entries, entry => entry.id, @columns, default_sort: "next_due")

  <section class="panel stack">
    <h2>"Your reports"</h2>
    <data_table.DataTable table={@table} label="Your reports">
      view cell(entry, field) {
        match field {
          "title" => <a href="?report={entry.id}">{entry.title}</a>
          "severity" => <strong data-severity={entry.severity}>{entry.severity.label}</strong>
          "happened_at" => if entry.happened_at is some(at) { {locale.date_time(at)} }
          "to_tell" => "{entry.to_tell}"
          "next_due" => if entry.next_due is some(due) {
            <span class="deadline">{locale.date_time(due)}</span>
            if clock.now > due { " " <span class="badge danger">"Overdue"</span> }
          }
          else => <button
            class="ghost icon"
            aria-label="Delete {entry.title}"
            on.click={cabinet.ask_to_delete(entry.id, entry.title)}
          >
            <Icon name={icons.trash_2}/>
          </button>
        }
      }
    </data_table.DataTable>
  </section>
}
