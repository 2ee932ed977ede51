import icons { Icon }
import extra/sortable { Sortable }
import ../rules/report { Event, Report }
import ./controls { RemoveButton, is_undone }

pub view EventsStep(edit report: Report) {
  fn add() {
    id = @report.new_row_id()
    @report.events.push(Event { id })
    Window.focus("row-{id}")
  }

  action remove(position: Int) {
    overlap if running

    removed = @report.events.remove(position)
    if await is_undone("Event removed") {
      @report.events.insert(min(position, @report.events.size), removed)
    }
  }

  if @report.events.is_empty() {
    <p class="nothing-yet">"Begin with what was going on just before things went wrong."</p>
  } else {
    <Sortable
      class="events"
      items={@report.events}
      id={item => item.id}
      name={item => if item.text.is_blank() { "an empty event" } else { item.text }}
      label="Events"
      by_handle_only={true}
      on.move={value.apply(edit @report.events, item => item.id)}
    >
      view row(item) {
        if @report.events.find_where(other => other.id == item.id) is some(i) {
          <div class="event">
            <span class="ordinal" aria-hidden="true">"{i + 1}"</span>
            <textarea
              id="row-{item.id}"
              aria-label="Event {i + 1}"
              value={edit @report.events[i].text}
            ></textarea>
            <RemoveButton what="event {i + 1}" on.remove={remove(i)}/>
          </div>
        }
      }
    </Sortable>
  }
  <button class="add" on.click={add()}><Icon name={icons.plus}/>"Add an event"</button>
}
