// One option's fan, with its counts.
import ../draw/fan { Span }
import ../draw/pen { Pen }
import ../draw/point { at }
import ../inquiry { Exhibit }
import ../rules/board { Trial }
import ../rules/convoy { Outcome }
import ../rules/verdict { Ruling }
import ../words/findings
import ../words/orders
import ./canvas { Canvas }
import ./viewport { prefers_stillness }

pub view TrialCard(ruling: Ruling, index: Int, span: Span) {
  live trial = ruling.hearing.trials[index]
  live ending = @trial.voyages[inquiry.exhibit.winter].convoy

  <article id="trial-{index}" tabindex="-1" class="trial" class.given={index == ruling.given}>
    <header>
      <h2>{orders.words(@trial.order)}</h2>
      if index == ruling.given { <span class="tag yours">"Your order"</span> }
      if index == ruling.best { <span class="tag best">"Best"</span> }
    </header>
    <Fan trial={@trial} index={index} span={span}/>
    <dl>
      for i, count in @trial.counts() key i {
        outcome = Outcome.all[i]
        <div class={outcome.name} class.nil={count == 0}>
          <dt>{outcome.label}</dt><dd>"{count}"</dd>
        </div>
      }
    </dl>
    <p class="average">"Average " <b>{findings.average(@trial.total_points())}</b> " points"</p>
    <button
      class="plain ending {@ending.outcome().name}"
      aria-pressed={inquiry.exhibit.trial == index}
      on.click={inquiry.pick(Exhibit { ..inquiry.exhibit, trial: index })}
    >
      "Winter {inquiry.exhibit.winter + 1}: {findings.ending(@ending)}"
    </button>
  </article>
}

view Fan(trial: Trial, index: Int, span: Span) {
  var seconds = 0.0

  task unfold {
    if not prefers_stillness() {
      began = await Window.next_frame()
      while @seconds < fan.opening_seconds {
        @seconds = (await Window.next_frame() - began) / 1000.0
      }
    }

    @seconds = fan.opening_seconds
  }

  fn paint(pen: Pen) {
    fan.paint(pen, trial, span, @seconds, inquiry.exhibit.winter, inquiry.spotlight?.winters)
  }

  fn exhibit_at(event: PointerEvent) -> Exhibit? {
    scale = fan.width / event.width
    winter = try fan.winter_at(trial, @seconds, at(event.x * scale, event.y * scale))
    Exhibit { trial: index, winter }
  }

  <Canvas
    class="fan"
    width={fan.width}
    height={fan.height}
    shows={(@seconds, inquiry.exhibit.winter, inquiry.spotlight)}
    on.paint={paint(value)}
    role="img"
    aria-label="A fan of a hundred voyages"
    on.pointermove={inquiry.point_at(exhibit_at(event))}
    on.pointerleave={inquiry.point_at(none)}
    on.pointerup={if exhibit_at(event) is some(exhibit) { inquiry.pick(exhibit) }}
  />
}
