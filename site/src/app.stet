// A form for workplace incidents. The address's query says which report is open, so that any static
// host can serve the page.
import icons { Icon }
import router
import widgets/dialog
import widgets/toasts
import ./cabinet
import ./in_force
import ./rules/sample { sample }
import ./views/editor { Editor }
import ./views/home { Home }
import ./views/policy { PolicySheet }

view Page() {
  var is_policy_open = false
  live policy = cabinet.reports.get(router.query("report") else "")?.policy else in_force.current

  <header class="top-bar">
    <a class="home-link" href="/">
      <img src="/icon.svg" alt="" width="26" height="26"/>"Incident Report"
    </a>
    <button class="ghost" on.click={@is_policy_open = true}>
      <Icon name={icons.book_open}/>
      if @policy.is_same_as(sample()) { "Sample policy" } else { "Company policy" }
    </button>
  </header>
  <main>
    if cabinet.cannot_save {
      <p class="alert danger" role="alert">
        "This browser isn't saving your work. Download the full record before you leave."
      </p>
    }
    if in_force.is_unreadable {
      <p class="alert danger" role="alert">
        "Your company's policy couldn't be read, so new reports take the sample. Load or write it again."
      </p>
    }
    if not cabinet.is_loading { <Screen/> }
  </main>
  if @is_policy_open {
    <PolicySheet policy={@policy} on.close={@is_policy_open = false}/>
  }
  <dialog.ConfirmDialog/>
  <toasts.ToastList/>
}

view Screen() {
  if router.query("report") is some(id) {
    if cabinet.reports.get(id) is some(saved) {
      <Editor key={id} id={id} saved={saved}/>
    } else {
      <div class="empty">
        <h1>"This report isn't in this browser"</h1>
        <p>"It may have been deleted, or written on another device."</p>
        <a href="/">"See your reports"</a>
      </div>
    }
  } else {
    <Home/>
  }
}
