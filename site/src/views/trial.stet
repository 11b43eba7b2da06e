// One option's fan, with its counts.
import browser
import ../draw/fan { Span }
import ../draw/pen { Pen, pen_for, sharpness }
import ../inquiry
import ../rules/board { Trial }
import ../rules/convoy { Outcome }
import ../words/findings
import ../words/orders

pub view TrialCard(trial: Trial, span: Span, was_given: Bool, is_best: Bool) {
  <article class="trial" class.given={was_given}>
    <header>
      <h2>{orders.command(trial.order)}</h2>
      if was_given { <span class="tag yours">"Your order"</span> }
      if is_best { <span class="tag best">"Best"</span> }
    </header>
    <Fan trial={trial} span={span}/>
    <dl>
      for i, count in trial.counts() key i {
        outcome = Outcome.all[i]
        <div class={outcome.name} class.nil={count == 0}>
          <dt>{outcome.label}</dt><dd>"{count}"</dd>
        </div>
      }
    </dl>
    <p class="average">"Average " <b>{findings.average(trial.total_points())}</b> " points"</p>
  </article>
}

view Fan(trial: Trial, span: Span) {
  var canvas_pen: Pen? = none
  var seconds = 0.0

  task unfold {
    if not Window.matches_media("(prefers-reduced-motion: reduce)") {
      began = await Window.next_frame()
      while @seconds < fan.opening_seconds {
        @seconds = (await Window.next_frame() - began) / 1000.0
      }
    }

    @seconds = fan.opening_seconds + 1.0
  }

  task paint {
    restart on @seconds, inquiry.chosen, @canvas_pen is none

    if @canvas_pen is some(pen) { fan.paint(pen, trial, span, @seconds, inquiry.chosen) }
  }

  <canvas
    width={fan.width * sharpness}
    height={fan.height * sharpness}
    role="img"
    aria-label="A fan of a hundred voyages"
    on.mount={@canvas_pen = pen_for(element)}
  ></canvas>
}
