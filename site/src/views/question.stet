// The headline, in which the parent and the target are picked.
import icons { Icon }
import ../desk
import ../rules/report { Report }
import ../words
import ./company_options { CompanyOptions }

pub view Question(report: Report) {
  <section class="question" aria-label="The question">
    <h2>
      "How much of "
      <Pick label="Target" picked={report.target.position} on.pick={desk.pick_target(value)}/>
      " does "
      <Pick label="Parent" picked={report.parent.position} on.pick={desk.pick_parent(value)}/>
      " own?"
      <button
        class="ghost icon"
        aria-label="Swap the parent and the target"
        data-tip="Swap the two"
        on.click={desk.pick_parent(report.target.position)}
      >
        <Icon name={icons.arrow_left_right}/>
      </button>
    </h2>
    <p class="finding" role="status">{words.finding(report)}</p>
  </section>
}

view Pick(label: Str, picked: Size, on.pick: Size) {
  <select aria-label={label} value={picked} on.change={on.pick(value)}>
    <CompanyOptions/>
  </select>
}
