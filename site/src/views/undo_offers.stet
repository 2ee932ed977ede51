// Offers to put back each row that's been removed from a list.
import widgets/toasts

// `removed` has each row with the position that it had, and only ever grows.
pub view UndoOffers<T: Owned + Copy>(news: Text, removed: List<(Int, T)>, edit rows: List<T>) {
  for i, (position, row) in removed key i {
    <Offer news={news} on.undo={@rows.insert(min(position, @rows.size), row)}/>
  }
}

// This is a task so that the toast goes with its step. After that, its button could do nothing.
view Offer(news: Text, on.undo) {
  task offer {
    if await toasts.show_with_button(news, "Undo") { on.undo() }
  }
}
