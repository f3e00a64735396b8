// The dialog that sets a holding, and shows what that would do before it's saved.
import widgets/dialog
import ../desk
import ../rules/entry
import ../rules/fraction { Fraction }
import ../rules/group { Shares }
import ../rules/report { Report, Standing }
import ../words
import ./company_options { CompanyOptions }

// The slider moves by tenths of a percent, or by single shares if those are larger.
const most_slider_steps = 1000

data Outcome { report: Report? = none, problem: Text? = none }

// For a new holding, the pair is only a suggestion.
pub view HoldingForm(first_owner: Size, first_company: Size, is_new: Bool) {
  var owner = first_owner
  var company = first_company
  var typed = if is_new { "" } else { desk.group.held(first_owner, first_company).with_commas() }
  var was_sent = false

  live issued = desk.group.companies[@company].issued
  live slider_steps = min(@issued, most_slider_steps)
  live shares = entry.read_holding(@typed, @issued)
  live outcome = outcome_of(@owner, @company, @shares)

  // Rounding up keeps the thumb on the step that it was moved to.
  fn slide(steps: Int) {
    wanted = (@issued * steps).ceil_div(@slider_steps)
    @typed = min(wanted, desk.group.most_for(@owner, @company)).with_commas()
  }

  fn submit() {
    @was_sent = true
    if @shares is some(count) and @outcome.problem is none {
      desk.apply(:hold(@owner, @company, count))
    }
  }

  title = if is_new {
    "Add a holding"
  } else {
    "{desk.group.name(@owner)}’s holding in {desk.group.name(@company)}"
  }

  <dialog.AlertDialog aria-label={title} on.close={desk.close_form()}>
    <h2>{title}</h2>
    <form autocomplete="off" on.submit={submit()}>
      if is_new {
        <div class="pair">
          <label>
            "Owner" <select aria-label="Owner" value={edit @owner}><CompanyOptions/></select>
          </label>
          <label>
            "Holds shares in"
            <select aria-label="Holds shares in" value={edit @company}><CompanyOptions/></select>
          </label>
        </div>
      }
      <label>
        "Shares, or a percentage"
        <input
          aria-label="Shares, or a percentage"
          placeholder="1,500 or 25%"
          autofocus={not is_new}
          value={edit @typed}
          on.input={@was_sent = false}
        />
        <small class="room">{room_for(@owner, @company, @shares)}</small>
      </label>
      <input
        type="range"
        aria-label="Size of the holding"
        min="0"
        max={@slider_steps}
        value={min((@shares else 0) * @slider_steps / @issued, @slider_steps)}
        on.input={slide(value)}
      />
      if @outcome.problem is some(message) {
        <p class="alert danger" role="alert">{message}</p>
      } else if @shares is none and @was_sent {
        <p class="alert danger" role="alert">{words.unreadable_holding}</p>
      } else if desk.report is some(now) {
        <Preview now={now} after={@outcome.report else now}/>
      }
      <footer>
        if not is_new {
          <button
            type="button"
            class="ghost danger remove"
            on.click={desk.apply(:hold(@owner, @company, 0))}
          >
            "Remove"
          </button>
        }
        <button type="button" on.click={desk.close_form()}>"Cancel"</button>
        <button class="primary">"Save"</button>
      </footer>
    </form>
  </dialog.AlertDialog>
}

fn outcome_of(owner: Size, company: Size, shares: Shares?) -> Outcome {
  after = desk.study.after(:hold(owner, company, shares else return Outcome {})) catch refusal {
    return Outcome { problem: words.refusal(refusal) }
  }

  Outcome { report: Report.of(after) }
}

fn room_for(owner: Size, company: Size, shares: Shares?) -> Text {
  (issued, held) = (desk.group.companies[company].issued, desk.group.held(owner, company))
  outside = desk.group.companies[company].outside_shares().with_commas()
    + words.with_for_sale(desk.group.companies[company])
  room = "It holds {held.with_commas()} now, and outsiders have {outside}."
  if shares is some(count) and count <= issued {
    "That’s {words.shares(count)}, or {Fraction(count, issued).percent()}. {room}"
  } else {
    room
  }
}

view Preview(now: Report, after: Report) {
  <div class="preview" role="status">
    <small>"{now.parent.name()} in {now.target.name()}"</small>
    <Shift
      label="Profit"
      kind="profit"
      now={profit_of(now.target)}
      after={profit_of(after.target)}
    />
    <Shift
      label="Votes"
      kind="votes"
      now={words.votes_and_verdict(now)}
      after={words.votes_and_verdict(after)}
    />
  </div>
}

view Shift(label: Str, kind: Literal, now: Str, after: Str) {
  <p class={kind}>
    <span>{label}</span> " "
    if now != after { "{now} → " }
    <b>{after}</b>
  </p>
}

fn profit_of(target: Standing) -> Text { target.share?.percent() else "unsolvable" }
