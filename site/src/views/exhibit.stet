// One of the hundred winters, with the chart and the log of a voyage through it.
import extra/zoomable { Zoomable }
import ../inquiry { Exhibit }
import ../rules/board { Hearing, winter_count }
import ../rules/voyage { Voyage }
import ../words/log
import ./chart { Chart }
import ./logbook { Logbook }
import ./viewport { go_to, has_one_column }

pub view ExhibitView(hearing: Hearing, heard: Voyage) {
  live number = inquiry.exhibit.winter + 1
  live voyage = hearing.trials[inquiry.exhibit.trial].voyages[inquiry.exhibit.winter]

  var is_narrow = has_one_column()

  task watch_width {
    loop {
      await Window.wait_for(["resize"])
      @is_narrow = has_one_column()
    }
  }

  <section id="exhibit" class="exhibit" aria-label="One of the hundred" tabindex="-1">
    <Jump to="trial-{inquiry.exhibit.trial}">"Back to the fan"</Jump>
    if @is_narrow {
      <div class="slide" role="group" aria-label="Chart" tabindex="0">
        <WinterChart hearing={hearing} voyage={@voyage}/>
      </div>
      <small>"Slide the chart sideways to follow the voyage."</small>
    } else {
      <Zoomable label="Chart" most={3.0}>
        <WinterChart hearing={hearing} voyage={@voyage}/>
      </Zoomable>
    }
    <div class="testimony">
      <label>
        "Winter"
        <input
          type="range"
          min="1"
          max={winter_count}
          value={@number}
          on.input={inquiry.pick(Exhibit { ..inquiry.exhibit, winter: value - 1 })}
        />
      </label>
      <Logbook
        title="Winter {@number} of {winter_count}"
        lines={log.retelling(@voyage, heard.log.size)}
      />
      <small>
        "After the order on trial, the Board’s own officer takes the bridge. She too has only the reports."
      </small>
    </div>
  </section>
}

view WinterChart(hearing: Hearing, voyage: Voyage) {
  <Chart
    label="The chart of winter {inquiry.exhibit.winter + 1}"
    voyage={voyage}
    is_still={true}
    revealed={hearing.winters[inquiry.exhibit.winter]}
  />
}

// On a narrow screen the chart is far below the fans, and this goes from one to the other.
pub view Jump(to: Str, children: view()) {
  <div class="jump">
    <button on.click={go_to(to)}>children()</button>
  </div>
}
