import browser
import icons { Icon }
import locale
import widgets/tabs
import widgets/toasts
import ../clock
import ../rules/copies { Reader, copy_for }
import ../rules/file_names { file_name }
import ../rules/lines { plain_text }
import ../rules/report { Report }
import ./sheet { Sheet }

table contents(reader: Reader) -> Str {
  :record    => "Names, injuries and notices"
  :committee => "Roles, outcomes and costs"
  :board     => "Roles, events and lessons"
}

// A copy writes the offset beside each time, so it's still right if the device's zone is unknown.
fn local_offset(moment: Moment) -> Duration { locale.utc_offset(moment) else 0s }

pub view CopiesStep(report: Report) {
  var reader = Reader.committee
  live rows = copy_for(@reader, report, clock.now, moment => local_offset(moment))
  live name = file_name(@reader, report, @rows, moment => local_offset(moment))

  action copy_text() {
    skip if running

    news = "Copied: {@reader.label}"
    if await Clipboard.write(plain_text(@rows)) {
      toasts.show(news, kind: :success)
    } else {
      toasts.show("This browser wouldn't copy it. Try Download instead.", kind: :error)
    }
  }

  <div class="readers">
    <tabs.Tabs
      id="readers"
      aria-label="Copy for"
      items={Reader.all}
      selected={@reader}
      on.select={@reader = value}
    >
      view label(item) {
        <span>
          <Icon name={if item == :record { icons.lock } else { icons.eye_off }}/>{item.label}
        </span>
        <small>{contents(item)}</small>
      }
    </tabs.Tabs>
  </div>
  <div class="row">
    <small class="caution muted">
      if @reader == :record {
        "This copy has everyone's name in it."
      } else {
        "Read it before you share it. In a small team, a role can point to one person."
      }
    </small>
    <button class="ghost" on.click={copy_text()}><Icon name={icons.clipboard}/>"Copy text"</button>
    <button class="ghost" on.click={Files.download(File([plain_text(@rows)], @name))}>
      <Icon name={icons.download}/>"Download"
    </button>
    <button class="primary" on.click={Window.print()}><Icon name={icons.printer}/>"Print"</button>
    <small class="download-name muted">"Downloads as " <span>{@name}</span></small>
  </div>
  <tabs.Panel id="readers" class="tray"><Sheet reader={@reader} rows={@rows}/></tabs.Panel>
}
