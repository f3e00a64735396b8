// The page's state: the study that's open, which is kept in the browser, and what follows from it.
import storage
import ./layout/layout { lay_out }
import ./rules/examples { Example }
import ./rules/report { Report }
import ./rules/spotlight { Lens }
import ./rules/study { Study }
import ./rules/takeover { smallest_plan }

live saved = storage.slot("study", Example.trading_house.study())

pub var lens = Lens.profit

// The chain that the pointer or the focus is on, if any.
pub var followed = List<Size>()

pub live study = @saved.value
pub live group = @study.group
pub live layout = lay_out(@group)
pub live report = Report.of(@study)

pub live plan = if @study.has_question() {
  smallest_plan(@group, @study.parent, @study.target)
} else {
  none
}

pub fn look_at(chosen: Lens) { (@lens, @followed) = (chosen, []) }

pub fn follow(chain: [Size]) { @followed = chain }

fn save(next: Study) {
  @followed = []
  @saved.set(next)
}

pub fn pick_parent(company: Size) { save(@study.with_parent(company)) }

pub fn pick_target(company: Size) { save(@study.with_target(company)) }
