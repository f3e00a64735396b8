// An ownership calculator. The arithmetic is in rules/, the state in desk.stet, and the rest of
// the page in views/.
import widgets/shortcuts { Command }
import widgets/toasts
import widgets/tooltips
import ./desk
import ./views/answers { Answers }
import ./views/diagram { Diagram }
import ./views/panel { Panel }
import ./views/question { Question }
import ./views/toolbar { Toolbar }

type Shortcut = undo | redo

const commands = [
  Command { id: Shortcut.undo, label: "Undo", keys: "mod+z" },
  Command { id: Shortcut.redo, label: "Redo", keys: "mod+shift+z" },
]

view Page() {
  var listener = shortcuts.Listener()

  fn press(key: KeyEvent) {
    shortcut = @listener.press(key, commands) else return
    match shortcut {
      :undo => desk.step_back()
      :redo => desk.step_forward()
    }
  }

  <div class="desk" on.keydown={press(event)}>
    <Toolbar/>
    <main>
      if desk.report is some(report) {
        <Question report={report}/>
        <Answers report={report}/>
        <div class="stage">
          <Diagram report={report}/>
          <Panel report={report}/>
        </div>
      }
    </main>
    <toasts.ToastList/>
    <tooltips.Tooltips/>
  </div>
}
