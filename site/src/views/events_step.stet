import icons { Icon }
import extra/sortable { Sortable }
import ../rules/report { Event, Report }
import ../rules/trash { Trash }
import ./controls { RemoveButton }
import ./undo_offers { UndoOffers }

pub view EventsStep(edit report: Report) {
  var trash = Trash<Event>()

  fn add() {
    id = @report.new_row_id()
    @report.events.push(Event { id })
    Window.focus("row-{id}")
  }

  if @report.events.is_empty() {
    <p class="nothing-yet">"Begin with what was going on just before things went wrong."</p>
  } else {
    <Sortable
      class="events"
      items={@report.events}
      id={item => item.id}
      name={item => if item.text.is_blank() { "an empty event" } else { item.text }}
      label="Events"
      by_handle_only={true}
      on.move={value.apply(edit @report.events, item => item.id)}
    >
      view row(item) {
        if @report.events.find_where(other => other.id == item.id) is some(i) {
          <div class="event">
            <span class="ordinal" aria-hidden="true">"{i + 1}"</span>
            <textarea
              id="row-{item.id}"
              aria-label="Event {i + 1}"
              value={edit @report.events[i].text}
            ></textarea>
            <RemoveButton what="event {i + 1}" on.remove={@trash.add(@report.events.remove(i), i)}/>
          </div>
        }
      }
    </Sortable>
  }
  <button class="add" on.click={add()}><Icon name={icons.plus}/>"Add an event"</button>
  <UndoOffers news="Event removed" trash={edit @trash} rows={edit @report.events}/>
}
