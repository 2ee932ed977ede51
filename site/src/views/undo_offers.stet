// Offers to put back each row that's been removed from a list.
import widgets/toasts
import ../rules/trash { Trash }

pub view UndoOffers<T: Owned + Copy>(news: Text, edit trash: Trash<T>, edit rows: List<T>) {
  fn undo(number: Int) {
    (row, index) = @trash.take_back(number)
    @rows.insert(min(index, @rows.size), row)  // Another tab may have shortened the list.
  }

  for number in 0..@trash.removal_count() {
    <Offer news={news} on.undo={undo(number)}/>
  }
}

// This is a task so that the toast goes with its step. After that, its button could do nothing.
view Offer(news: Text, on.undo) {
  task offer {
    if await toasts.show_with_button(news, "Undo") { on.undo() }
  }
}
