// Keeps the study in the browser, where every tab shares it.
import storage
import ./rules/examples { Example }
import ./rules/group { Group }
import ./rules/study { Study }
import ./unread

// What another tab has changed, as far as this one can tell.
pub type News = same_group | new_group

pub helper saved_study(on.news: News) {
  // Earlier releases saved here, where a crash can take the last minute. It's only read.
  live former = storage.slot("study", Example.trading_house.study(), on.outside_change: catch_up())

  live slot = storage.slot("study", @former.value, area: :unsent, on.outside_change: catch_up())

  pub live study = @slot.value

  // The group that this tab last saved or heard of.
  var known: Group = @study.group

  // Returns false, and saves nothing, if another tab has changed the group and this one hadn't
  // heard.
  pub fn replace_with(next: Study) -> Bool {
    shown = copy @study.group
    is_saved = @slot.change(it => {
      if it.group != shown { return false }
      it = next
      true
    })

    unread.look()
    if is_saved { @known = next.group } else { catch_up() }
    is_saved
  }

  fn catch_up() {
    if @study.group == @known { return on.news(:same_group) }
    @known = @study.group
    on.news(:new_group)
  }
}
