// Picks out the holdings that matter to the question that's being explained.
import ./chains { carriers_of }
import ./control { trace }
import ./group { Holding }
import ./report { Report }
import ./takeover { Purchase, after_buying }

pub type Lens = profit | votes | takeover

pub fn holdings_that_matter(report: Report, lens: Lens, plan: [Purchase]?) -> List<Holding> {
  (group, parent, target) = (report.group, report.parent.position, report.target.position)
  holdings = group.holdings().filter(holding => holding.company != parent)
  match lens {
    :profit => {
      if report.target.share is none { return [] }
      carriers = carriers_of(group, parent, target)
      holdings.filter(holding => carriers.has(holding.owner) and carriers.has(holding.company))
    }
    :votes => holdings.filter(holding => report.control.has(holding.owner))
    :takeover => {
      after = after_buying(group, parent, plan else return []) catch _ {
        panic("the plan is for another group")
      }

      (control, carriers) = (trace(after, parent), carriers_of(after, parent, target))
      holdings.filter(
        holding => carriers.has(holding.company)
          and control.comes_before(holding.owner, holding.company)
      )
    }
  }
}

pub fn holdings_along(report: Report, chain: [Size]) -> List<Holding> {
  report.group.holdings().filter(
    holding => chain.find(holding.owner) is some(at) and chain.get(at + 1) == holding.company
  )
}
