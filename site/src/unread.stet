// Finds the saved studies that can't be read, and keeps them. It has a slot of its own, and never
// saves a study.
import json
import storage
import ./rules/shelf { Shelf }
import ./rules/study { Study }

// If this can't be saved, the person needn't be told, since they changed nothing.
live shelf = storage.slot("unread", Shelf(), area: :unsent, shows_notice: false)

pub live texts = @shelf.value.waiting

live other_tabs = storage.watch("study", on.outside_change: look())

task look_on_opening { look() }

// A slot doesn't give out a text that it can't read, and moves it to "study.unread" when it saves.
// An earlier release's study only counts until there's a newer one.
pub fn look() {
  stored = Storage.get(:unsent, "study") else Storage.get(:local, "study")
  is_unreadable = stored is some(text) and json.try_decode<Study>(text) is none
  note(if is_unreadable { stored } else { none }, Storage.get(:unsent, "study.unread"))
}

// Nothing is stored unless there's news.
fn note(in_place: Text?, set_aside: Text?) {
  var noted = copy @shelf.value
  noted.note(in_place, set_aside)
  if noted != @shelf.value { @shelf.change(it => it.note(in_place, set_aside)) }
}

pub fn dismiss() {
  shown = copy @texts
  @shelf.change(it => it.dismiss(shown))
}
