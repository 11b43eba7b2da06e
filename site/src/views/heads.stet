// The twelve figures of a lead, as bars on one scale.
import ../rules/heads { Figure, Head, Period }
import ../words/findings

pub view Heads(figures: [Figure]) {
  // The scale is at least a point wide, so that a trifle isn't drawn as a long bar.
  live longest = max(figures.map(figure => figure.gain.abs()).max() else 0, 100)

  <div class="heads">
    <span></span>
    for period in Period.all {
      <span class="period" aria-hidden="true">{period.label}</span>
    }
    for head in Head.all {
      <span class="head">{head.label}</span>
      for figure in figures.filter(figure => figure.head == head) key figure.period {
        <div
          class="figure {figure.period.name}"
          class.against={figure.gain < 0}
          class.nil={figure.gain == 0}
        >
          <span class="sr-only">{figure.period.label}</span>
          if figure.gain != 0 {
            <span class="bar" style.width="{50.0 * F64(figure.gain.abs()) / F64(@longest)}%"></span>
          }
          <b>{findings.difference(figure.gain)}</b>
        </div>
      }
    }
  </div>
  <small>
    "Plus is in your favour. “This stage” runs until this leg or incident is over, and “Later” from there to the end. "
    "Against a sound convoy, a ship costs {Head.sunk.price} sunk, {Head.holed.price} holed or "
    "{Head.gone_home.price} gone home, a life {Head.lives.price}, a day {Head.days.price}, and being "
    "frozen out {Head.frozen_out.price}."
  </small>
}
