// What's on show, and what the views can do to it. The study is kept by saving.stet, and its steps
// by history.stet.
import widgets/dialog
import widgets/toasts
import ./history { Direction, History }
import ./layout/layout { lay_out }
import ./rules/examples { is_own_work }
import ./rules/focus { companies_to_draw }
import ./rules/offers { missing_prices }
import ./rules/outlook { Outlook, outlook_for }
import ./rules/report { Report }
import ./rules/spotlight { Lens }
import ./rules/study { Change, Step, Study }
import ./rules/takeover { Purchase, shares_in }
import ./saving { News, saved_study }
import ./words

pub type Form = new_company | company(Size) | new_holding | holding(owner: Size, company: Size)

live saved = saved_study(on.news: catch_up(value))

var history = History()

pub var lens = Lens.profit

pub var draws_whole_group = false

// The chain that the pointer or the focus is on, if any.
pub var followed = List<Size>()

// A form names companies by position, so it's closed whenever the group changes.
pub var form: Form? = none

pub live study = @saved.study
pub live group = @study.group
pub live report = Report.of(@study)

// Only the diagram follows these, and no figure does.
pub live drawn = if @study.has_question() {
  companies_to_draw(@group, @study.parent, @study.target, @draws_whole_group)
} else {
  @group.positions()
}

pub live layout = lay_out(@group, @drawn)

pub live outlook: Outlook? = if @study.has_question() {
  outlook_for(@group, @study.parent, @study.target)
} else {
  none
}

pub live plan = @outlook?.plan()

pub live unpriced: List<Size> = if @study.has_question() {
  missing_prices(@group, @study.parent, @study.target)
} else {
  []
}

pub live can_undo = @history.can_undo()
pub live can_redo = @history.can_redo()

pub fn look_at(chosen: Lens) { (@lens, @followed) = (chosen, []) }

pub fn draw_whole_group(is_whole: Bool) { @draws_whole_group = is_whole }

pub fn follow(chain: [Size]) { @followed = chain }

pub fn open_form(chosen: Form) { @form = chosen }

pub fn close_form() { @form = none }

// Asking another question changes no figures, so it isn't a step to undo.
pub fn pick_parent(company: Size) { save(@study.with_parent(company)) }

pub fn pick_target(company: Size) { save(@study.with_target(company)) }

// Fails with the group's Refusal, and then changes nothing.
pub fn apply(change: Change, notice: Text? = none) {
  take_step(@study.after(change), @study.step_for(change), notice)
}

pub fn remove_company(company: Size) {
  apply(:remove_company(company), notice: "Removed {@group.name(company)} and its holdings.")
}

pub fn buy(purchases: [Purchase]) {
  apply(:buy(purchases), notice: "Bought {words.shares(shares_in(purchases))}.")
}

pub action replace_with(next: Study, notice: Text) {
  queue if running

  if is_own_work(@group)
      and not await dialog.confirm(
        "Replace your group?",
        detail: "The browser keeps one group at a time, and Undo lasts only until you close or reload this page. To keep yours, download it first.",
        accept: "Replace it",
        is_destructive: true,
      ) {
    return
  }

  take_step(next, :replaced_group, notice)
}

pub fn retrace(direction: Direction) { save(@history.retrace(@study, direction) else return) }

fn take_step(next: Study, step: Step, notice: Text?) {
  before = copy @study
  if not save(next) { return }
  is_step = next != before
  if is_step { @history.record(before, step) }
  if notice is some(done) {
    toasts.show(if is_step { "{done} Undo takes that back." } else { done }, duration: 3s)
  }
}

fn save(next: Study) -> ignorable Bool {
  if not @saved.replace_with(next) {
    toasts.show("Another tab had changed the group, so that wasn’t done.", kind: :warning)
    return false
  }

  (@followed, @form) = ([], none)
  true
}

// If another tab has changed the group, and not just the question, undoing would erase its work.
fn catch_up(news: News) {
  @followed = []
  if news == :new_group { (@history, @form) = (History(), none) }
}
