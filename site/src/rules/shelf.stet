// The texts of saved studies that couldn't be read. None is ever thrown away.
import json { Json }

pub type Shelf {
  // The notice offers these, newest first.
  pub readonly waiting: List<Text> = [],
  dismissed: List<Text> = [],
  // What was in the study's place at the last look, if that couldn't be read. It's only news once.
  in_place: Text? = none,
}

pub Shelf is Json

pub fn Shelf.new() -> Shelf { Shelf {} }

// `in_place` is the saved study's text, if it can't be read. `set_aside` is the last such text that
// was saved over, which may have happened before anyone looked.
pub fn Shelf.note(edit self, in_place: Text?, set_aside: Text?) {
  claim every text in old @waiting { @waiting.has(text) }
  claim @dismissed == old @dismissed and @in_place == in_place
  claim if in_place is some(text) and in_place != old @in_place { @waiting.has(text) }
  claim if set_aside is some(text) { @waiting.has(text) or @dismissed.has(text) }

  // There's no false alarm, and a notice that's been dismissed doesn't come back by itself.
  claim every text in @waiting {
    (old @waiting).has(text)
      or (text == in_place and in_place != old @in_place)
      or (text == set_aside and not @dismissed.has(text))
  }

  if set_aside is some(text) and not @dismissed.has(text) { @offer(text) }
  if in_place is some(text) and in_place != @in_place { @offer(text) }
  @in_place = in_place
}

fn Shelf.offer(edit self, text: Str) {
  if not @waiting.has(text) { @waiting.insert(0, text) }
}

pub fn Shelf.dismiss(edit self, shown: [Text]) {
  claim every text: Text {
    @waiting.has(text) == ((old @waiting).has(text) and not shown.has(text))
  }

  claim every text in old @dismissed + shown { @dismissed.has(text) }
  claim @in_place == old @in_place

  @waiting.retain(text => not shown.has(text))
  @dismissed += shown.filter(text => not @dismissed.has(text))
}
