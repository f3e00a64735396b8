// An ownership calculator. The arithmetic is in rules/, the state in desk.stet, and the rest of
// the page in views/.
import extra/undo
import widgets/dialog
import widgets/shortcuts { Command }
import widgets/toasts
import widgets/tooltips
import ./desk
import ./history { Direction }
import ./rules/examples
import ./rules/study { Study }
import ./unread
import ./views/answers { Answers }
import ./views/companies { AddCompany, Companies }
import ./views/diagram { Diagram }
import ./views/forms { Forms }
import ./views/holdings { Holdings }
import ./views/method { Method }
import ./views/panel { Panel }
import ./views/question { Question }
import ./views/toolbar { Toolbar }
import ./views/unread_notice { UnreadNotice }

// Any save but that of a change, a pick, Undo or Redo needs a yes, unless it takes the place of
// nobody's work.
claim before desk.save(next) {
  Study.after(_, _) returned next
    or Study.with_parent(_, _) returned next
    or Study.with_target(_, _) returned next
    or undo.History<history.Version>.undo returned true
    or undo.History<history.Version>.redo returned true
    or examples.is_own_work returned false
    or dialog.confirm returned true
}

claim never uses Storage.set except [desk.save, unread.note, unread.dismiss]

const commands = [
  Command { id: Direction.undo, label: "Undo", keys: "mod+z" },
  Command { id: Direction.redo, label: "Redo", keys: "mod+shift+z" },
]

view Page() {
  var listener = shortcuts.Listener()

  fn press(key: KeyEvent) { desk.retrace(@listener.press(key, commands) else return) }

  <div class="desk" on.keydown={press(event)}>
    <Toolbar/>
    <main>
      <UnreadNotice/>
      if desk.report is some(report) {
        <Question report={report}/>
        <Answers report={report}/>
        <div class="stage" style.--drawing-height="{desk.layout.height}px">
          <Diagram report={report}/>
          <Panel report={report}/>
        </div>
      } else {
        <Welcome/>
      }
      if desk.group.size() > 0 { <Companies/> }
      if desk.report is not none {
        <div class="stage"><Holdings/> <Method/></div>
      }
    </main>
    <Forms/>
    <dialog.ConfirmDialog/>
    <toasts.ToastList/>
    <tooltips.Tooltips/>
  </div>
}

view Welcome() {
  <section class="welcome">
    <h2>
      if desk.group.size() == 0 {
        "Start with the parent"
      } else {
        "Now add a company that it might own"
      }
    </h2>
    <p>
      "Enter each company’s issued shares and its own profit, and then who holds what. Or open one of the examples above."
    </p>
    <AddCompany class="primary"/>
  </section>
}
