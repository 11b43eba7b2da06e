// One of the hundred winters, with the chart and the log of a voyage through it.
import extra/zoomable { Zoomable }
import ../inquiry { Exhibit }
import ../rules/board { Hearing, winter_count }
import ../rules/voyage { Voyage }
import ../words/log
import ./chart { Chart }
import ./logbook { Logbook }

pub view ExhibitView(hearing: Hearing, heard: Voyage) {
  live number = inquiry.exhibit.winter + 1
  live voyage = hearing.trials[inquiry.exhibit.trial].voyages[inquiry.exhibit.winter]

  <section class="exhibit" aria-label="One of the hundred">
    <Zoomable label="Chart" most={3.0}>
      <Chart
        label="The chart of winter {@number}"
        voyage={@voyage}
        is_still={true}
        revealed={hearing.winters[inquiry.exhibit.winter]}
      />
    </Zoomable>
    <div class="testimony">
      <label>
        "Winter"
        <input
          type="range"
          min="1"
          max={winter_count}
          value={@number}
          on.input={inquiry.pick(Exhibit { ..inquiry.exhibit, winter: value - 1 })}
        />
      </label>
      <Logbook
        title="Winter {@number} of {winter_count}"
        lines={log.retelling(@voyage, heard.log.size)}
      />
      <small>
        "After the order on trial, the Board’s own officer takes the bridge. She too has only the reports."
      </small>
    </div>
  </section>
}
