// The dialog that adds a company, or changes or removes one.
import widgets/dialog
import ../desk
import ../rules/entry
import ../rules/group { Company, Terms }
import ../words

// `position` and `company` are none for a new company.
pub view CompanyForm(position: Size?, company: Company?) {
  var name: Text = company?.name else ""
  var issued = company?.issued.with_commas() else ""
  var profit = company?.profit.with_commas() else ""
  var problem: Text? = none

  fn submit() {
    @problem = words.unreadable_issued
    issued_shares = entry.read_issued(@issued) else return
    @problem = words.unreadable_profit
    own_profit = entry.read_profit(@profit) else return

    terms = company?.terms else Terms {}
    desk.apply(match position {
      some(at) => :amend_company(at, @name.trim(), issued_shares, own_profit, terms)
      none => :add_company(@name.trim(), issued_shares, own_profit, terms)
    }) catch refusal {
      @problem = words.refusal(refusal)
    }
  }

  title = if company is some(it) { "Edit {it.name}" } else { "Add a company" }

  <dialog.AlertDialog aria-label={title} on.close={desk.close_form()}>
    <h2>{title}</h2>
    <form autocomplete="off" on.submit={submit()} on.input={@problem = none}>
      <label>"Name" <input autofocus value={edit @name}/></label>
      <label>
        "Issued shares"
        <input aria-label="Issued shares" inputmode="numeric" value={edit @issued}/>
        <small>"Leave out treasury shares, which have no vote and earn nothing."</small>
      </label>
      <label>
        "Own profit, in millions of yen"
        <input aria-label="Own profit, in millions of yen" placeholder="0" value={edit @profit}/>
        <small>"Leave out what it earns from the others. A loss is negative."</small>
      </label>
      if @problem is some(message) { <p class="alert danger" role="alert">{message}</p> }
      <footer>
        if position is some(at) {
          <button type="button" class="ghost danger remove" on.click={desk.remove_company(at)}>
            "Remove"
          </button>
        }
        <button type="button" on.click={desk.close_form()}>"Cancel"</button>
        <button class="primary">"Save"</button>
      </footer>
    </form>
  </dialog.AlertDialog>
}
