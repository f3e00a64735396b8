// The dialog that adds a company, or changes or removes one.
import widgets/dialog
import ../desk
import ../reading
import ../rules/entry
import ../rules/group { Company, Details, Terms }
import ../words

// `position` and `company` are none for a new company.
pub view CompanyForm(position: Size?, company: Company?) {
  var name: Text = company?.name else ""
  var issued = company?.issued.with_commas() else ""
  var profit = company?.profit.with_commas() else ""
  var price = company?.terms.price.map(sen => words.amount(sen)) else ""
  var not_for_sale = blank_if(0, company?.terms.not_for_sale)
  var lot_size = blank_if(1, company?.terms.lot_size)
  var problem: Text? = none

  // This fails at the first mistake, in the order of the fields. The group checks the name later.
  fn typed_details() -> Details {
    issued_shares = reading.issued(@issued)
    Details {
      name: @name.trim(),
      issued: issued_shares,
      profit: reading.profit(@profit),
      terms: Terms {
        price: reading.price(@price),
        not_for_sale: reading.not_for_sale(@not_for_sale, issued_shares),
        lot_size: reading.lot_size(@lot_size),
      },
    }
  }

  fn submit() {
    details = typed_details() catch unreadable {
      @problem = unreadable.message
      return
    }

    desk.apply(match position {
      some(at) => :amend_company(at, details)
      none => :add_company(details)
    }) catch refusal {
      @problem = words.refusal(refusal)
    }
  }

  title = if company is some(it) { "Edit {it.name}" } else { "Add a company" }

  <dialog.AlertDialog aria-label={title} on.close={desk.close_form()}>
    <h2>{title}</h2>
    <form autocomplete="off" on.submit={submit()} on.input={@problem = none}>
      <label>"Name" <input autofocus value={edit @name}/></label>
      <label>
        "Issued shares"
        <input aria-label="Issued shares" inputmode="numeric" value={edit @issued}/>
        <small>"Leave out treasury shares, which have no vote and earn nothing."</small>
      </label>
      <label>
        "Own profit, in millions of yen"
        <input aria-label="Own profit, in millions of yen" placeholder="0" value={edit @profit}/>
        <small>"Leave out what it earns from the others. A loss is negative."</small>
      </label>
      <div class="terms">
        <label>
          "Share price, in yen"
          <input
            aria-label="Share price, in yen"
            inputmode="decimal"
            placeholder="Unknown"
            value={edit @price}
          />
        </label>
        <label>
          "Not for sale"
          <input aria-label="Not for sale" placeholder="None" value={edit @not_for_sale}/>
        </label>
        <small class="kept muted">
          {
            split_of(@not_for_sale, @issued, company?.held_by.sum() else 0)
              else "Outside shares that are not for sale can be a count or a percentage."
          }
        </small>
        <label>
          "Lot size"
          <input aria-label="Lot size" inputmode="numeric" placeholder="1" value={edit @lot_size}/>
        </label>
        <small class="muted">"Purchases are rounded up to whole lots."</small>
      </div>
      if @problem is some(message) { <p class="alert danger" role="alert">{message}</p> }
      <footer>
        if position is some(at) {
          <button type="button" class="ghost danger remove" on.click={desk.remove_company(at)}>
            "Remove"
          </button>
        }
        <button type="button" on.click={desk.close_form()}>"Cancel"</button>
        <button class="primary">"Save"</button>
      </footer>
    </form>
  </dialog.AlertDialog>
}

fn blank_if(usual: Int, count: Int?) -> Text {
  if count is some(it) and it != usual { it.with_commas() } else { "" }
}

// A percentage is rounded down, so the form shows what it comes to, and what that leaves.
fn split_of(not_for_sale: Str, issued: Str, held: Int) -> Text? {
  issued_shares = try entry.read_issued(issued)
  kept = try entry.read_holding(not_for_sale, issued_shares)
  left = issued_shares - held - kept
  rest: Text = match left {
    ..0 => "which is more than outsiders have"
    1 => "and 1 is left for sale"
    else => "and {left.with_commas()} are left for sale"
  }

  "That’s {words.shares(kept)} that can’t be bought, {rest}."
}
