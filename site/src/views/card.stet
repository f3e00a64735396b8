// A company's card in the diagram, which sets the parent's profit in it against its votes.
import ../desk
import ../layout/fit { shortened }
import ../layout/layout { Point, card_height, card_width }
import ../rules/fraction { Fraction }
import ../rules/report { Standing }
import ../words

const bar_start = 48.0
const bar_width = 68.0

const name_width = 140.0

pub view Card(standing: Standing, middle: Point, is_target: Bool, to_buy: Int?) {
  fn pick() { desk.pick_target(standing.position) }

  <g
    class="company"
    class.target={is_target}
    data-grip={standing.grip.name}
    transform="translate({middle.x - card_width / 2.0} {middle.y - card_height / 2.0})"
    role="button"
    tabindex="0"
    aria-label="Make {standing.name()} the target"
    on.click={pick()}
    on.keydown.enter={pick()}
    on.keydown.space.prevent={pick()}
  >
    <title>{standing.name()}</title>
    if is_target {
      <g class="tab">
        <rect x="-15" y="8" width="22" height={card_height - 16.0} rx="5"/>
        <text transform="translate(-4.5 {card_height / 2.0}) rotate(-90)">"TARGET"</text>
      </g>
    }
    <rect class="face" width={card_width} height={card_height} rx="9"/>
    <text class="name" x="11" y="22">{shortened(standing.name(), name_width)}</text>
    if standing.grip == :parent {
      <text class="about" x="11" y="42">"Parent"</text>
      <text class="about" x="11" y="59">"Own profit {words.yen(standing.company.profit)}"</text>
    } else {
      if to_buy is some(shares) {
        <g class="to-buy" transform="translate({card_width / 2.0} 39)">
          <rect x="-78" y="-9" width="156" height="18" rx="5"/>
          <text y="4">"Buy {shares.with_commas()}"</text>
        </g>
      } else {
        <Bar kind="profit" label="Profit" y={39.0} share={standing.share}/>
      }
      <Bar kind="votes" label="Votes" y={57.0} share={standing.vote_share()}/>
      <path class="halfway" d="M {bar_start + bar_width / 2.0} 51 v 12"/>
    }
    if standing.grip == :controlled {
      <g class="seal" transform="translate({card_width - 16.0} 17)">
        <circle r="8"/>
        <path d="M -3.5 0 l 2.5 2.8 l 4.5 -5.6"/>
      </g>
    }
  </g>
}

view Bar(kind: Literal, label: Str, y: F64, share: Fraction?) {
  <g class="bar {kind}" transform="translate(0 {y})">
    <text class="about" x="11" y="4">{label}</text>
    <rect class="track" x={bar_start} y="-3" width={bar_width} height="6"/>
    <rect
      class="filled"
      x={bar_start}
      y="-3"
      width={bar_width * (share?.to_float() else 0.0)}
      height="6"
    />
    <text class="amount" x={card_width - 9.0} y="4">{words.percent(share)}</text>
  </g>
}
