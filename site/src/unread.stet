// Keeps the saved studies that couldn't be read. It has a slot of its own, and never saves a study.
import storage
import ./rules/shelf { Shelf }

// If this can't be saved, the person needn't be told, since they changed nothing.
live shelf = storage.slot("unread", Shelf(), area: :unsent, shows_notice: false)

pub live texts = @shelf.value.waiting

// Nothing is stored unless there's news.
pub fn note(in_place: Text?, set_aside: Text?) {
  var noted = copy @shelf.value
  noted.note(in_place, set_aside)
  if noted != @shelf.value { @shelf.change(it => it.note(in_place, set_aside)) }
}

pub fn dismiss() {
  shown = copy @texts
  @shelf.change(it => it.dismiss(shown))
}
