// An ownership calculator. The arithmetic is in rules/, the state in desk.stet, and the rest of
// the page in views/.
import widgets/tooltips
import ./desk
import ./views/answers { Answers }
import ./views/diagram { Diagram }
import ./views/panel { Panel }
import ./views/question { Question }

view Page() {
  <div class="desk">
    <header class="masthead"><h1><img src="/seal.svg" alt=""/>"Who Owns How Much"</h1></header>
    <main>
      if desk.report is some(report) {
        <Question report={report}/>
        <Answers report={report}/>
        <div class="stage">
          <Diagram report={report}/>
          <Panel report={report}/>
        </div>
      }
    </main>
    <tooltips.Tooltips/>
  </div>
}
