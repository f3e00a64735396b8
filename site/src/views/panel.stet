// The explanation of the answer that's chosen.
import widgets/tabs
import ../desk
import ../rules/report { Report }
import ./profit_panel { ProfitPanel }
import ./takeover_panel { TakeoverPanel }
import ./votes_panel { VotesPanel }

pub view Panel(report: Report) {
  <tabs.Panel id="answers" class="panel" data-lens={desk.lens.name} key={desk.lens}>
    match desk.lens {
      :profit => <ProfitPanel report={report}/>
      :votes => <VotesPanel report={report}/>
      :takeover => <TakeoverPanel report={report}/>
    }
  </tabs.Panel>
}
