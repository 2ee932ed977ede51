// The reports that are saved in this browser.
import page
import router
import storage
import widgets/dialog
import ./rules/report { Report }

live store = storage.records<Report>("reports", on.outside_change: @outside_changes += 1)

// This counts the times that another tab has saved something.
pub var outside_changes = 0

pub live reports = @store.all
pub live is_loading = @store.is_loading
pub live cannot_save = @store.has_failed or @store.is_unavailable
pub live unreadable_count = @store.unreadable.size

pub fn start(report: Report) {
  id = page.uuid()
  @store.set(id, report)
  router.push("?report={id}")
}

pub fn save(id: Str, report: Report) {
  if @reports.get(id) is some(saved) and saved != report { @store.set(id, report) }
}

pub action ask_to_delete(id: Text, title: Text) {
  skip if running

  detail = "It's only kept in this browser, so it can't be brought back."
  if await dialog.confirm(
    "Delete “{title}”?",
    detail: detail,
    accept: "Delete",
    is_destructive: true,
  ) {
    @store.remove(id)
  }
}
