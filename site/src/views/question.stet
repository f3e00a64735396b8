// The headline, in which the parent and the target are picked.
import icons { Icon }
import ../desk
import ../rules/report { Report }
import ../words
import ./company_options { CompanyOptions }

pub view Question(report: Report) {
  (parent, target) = (report.parent.position, report.target.position)

  <section class="question" aria-label="The question">
    <h2>
      "How much of "
      <Pick label="Target" picked={target} other={parent} on.pick={desk.pick_target(value)}/>
      " does "
      <Pick label="Parent" picked={parent} other={target} on.pick={desk.pick_parent(value)}/>
      " own?"
      <button
        class="ghost icon"
        aria-label="Swap the parent and the target"
        data-tip="Swap the two"
        on.click={desk.pick_parent(target)}
      >
        <Icon name={icons.arrow_left_right}/>
      </button>
    </h2>
    <p class="finding" role="status">{words.finding(report)}</p>
  </section>
}

// Picking the other list's company would swap the two, and the arrow keys pick all that they pass.
view Pick(label: Str, picked: Size, other: Size, on.pick: Size) {
  <select aria-label={label} value={picked} on.change={on.pick(value)}>
    <CompanyOptions without={other}/>
  </select>
}
