// The drawing of the group, with a card for each company and an arrow for each holding.
import icons { Icon }
import ../desk
import ../layout/curve { curve_through }
import ../layout/framing { area_of, margin, most_scale }
import ../layout/layout { Link, Point, label_height, label_width }
import ../rules/focus { most_drawn_whole }
import ../rules/report { Report }
import ../rules/spotlight { holdings_along, holdings_that_matter }
import ../rules/takeover { Purchase }
import ./card { Card }
import ./companies { AddCompany }
import ./frame { Frame }
import ./holdings { AddHolding }

pub view Diagram(report: Report) {
  <figure class="diagram" data-lens={desk.lens.name}>
    <div class="tools">
      <AddCompany class="ghost small"/> <AddHolding class="ghost small"/>
      if report.group.size() > most_drawn_whole { <Extent/> }
    </div>
    <Frame><Drawing report={report}/></Frame>
    <figcaption>
      <span>
        "Arrows point from owner to owned. Click a company to target it, or a percentage to change it."
      </span>
      <span class="key"><Icon name={icons.circle_check}/>"Controlled"</span>
    </figcaption>
  </figure>
}

view Extent() {
  left_out = desk.group.size() - desk.drawn.size

  <div class="extent">
    if left_out > 0 {
      <span class="left-out">"{left_out.with_noun("company is", "companies are")} left out"</span>
    }
    <label>
      <input
        type="checkbox"
        role="switch"
        checked={desk.draws_whole_group}
        on.change={desk.draw_whole_group(checked)}
      />
      "Whole group"
    </label>
  </div>
}

view Drawing(report: Report) {
  live area = area_of(desk.layout)
  live purchases: List<Purchase> = if desk.lens == :takeover { desk.plan else [] } else { [] }
  live lit = if desk.followed.is_empty() {
    holdings_that_matter(report, desk.lens, desk.plan)
  } else {
    holdings_along(report, desk.followed)
  }

  <svg
    class="drawing"
    viewBox="{-margin} {-margin} {@area.width} {@area.height}"
    style.max-width="{@area.width * most_scale}px"
    preserveAspectRatio="xMidYMin"
    role="group"
    aria-label="Companies and holdings"
  >
    for link in desk.layout.links key (link.holding.owner, link.holding.company) {
      <Arrow report={report} link={link} is_lit={@lit.has(link.holding)}/>
    }
    for standing in report.standings {
      middle = desk.layout.cards.get(standing.position) else continue
      <Card
        standing={standing}
        middle={middle}
        to_buy={@purchases.first_where(it => it.company == standing.position)?.shares}
        is_target={standing.position == report.target.position}
      />
    }
  </svg>
}

view Arrow(report: Report, link: Link, is_lit: Bool) {
  (owner, company) = (link.holding.owner, link.holding.company)
  stake = report.group.stake(owner, company)
  is_closed = report.circles.any(circle => circle.has(owner) and circle.has(company))
  (tip, before_tip) = (link.line[link.line.size - 1], link.line[link.line.size - 2])
  back = if before_tip.y < tip.y { -9.0 } else { 9.0 }
  curve = curve_through(link.line[..link.line.size - 1] + [Point { ..tip, y: tip.y + back }])

  <g class="arrow" class.lit={is_lit} class.closed={is_closed}>
    <path class="line" d={curve} stroke-width={1.25 + 3.0 * stake.to_float()}/>
    if is_lit {
      <path class="flow" key={(desk.lens, report.target.position)} d={curve}/>
    }
    <path class="head" d="M {tip.x} {tip.y} l -5.5 {back} h 11 z"/>
    <g
      class="stake"
      transform="translate({link.label.x} {link.label.y})"
      role="button"
      tabindex="0"
      aria-label="{report.group.name(owner)} holds {stake.percent()} of {report.group.name(company)}"
      on.click={desk.open_form(:holding(owner, company))}
      on.keydown.enter.prevent={desk.open_form(:holding(owner, company))}
      on.keydown.space.prevent={desk.open_form(:holding(owner, company))}
    >
      <rect
        x={-label_width / 2.0}
        y={-label_height / 2.0}
        width={label_width}
        height={label_height}
        rx={label_height / 2.0}
      />
      <text y="4.25">{stake.percent()}</text>
    </g>
  </g>
}
