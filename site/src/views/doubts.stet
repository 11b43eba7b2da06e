// One fact that was in doubt, with a row for each of its levels.
import extra/data_table
import ../game
import ../inquiry
import ../rules/doubts { Doubt }
import ../words/findings
import ./viewport { go_to }

pub view DoubtTable(doubt: Doubt, given: Int) {
  live real = game.command.hindsight()?.level(doubt.fact)
  live columns = [
    data_table.column(
      "level",
      doubt.fact.subject,
      sortable: false,
      cell_class: "wrap",
      has_data: false,
    ),
    data_table.column("winters", "Winters", sortable: false),
    data_table.column("wins", "Wins", sortable: false),
    data_table.column("losses", "Losses", sortable: false),
    data_table.column("gain", "Share", sortable: false),
  ]
  live table = data_table.table(doubt.shares, share => "{share.level}", @columns)

  <div class="doubt">
    <data_table.Table table={@table} label={doubt.fact.subject} cards={false}>
      view cell(share, field) {
        match field {
          "level" => {
            name = findings.level_name(doubt.fact, share.level)
            <button
              class="link row-link"
              aria-label="{doubt.fact.subject}: {name}"
              aria-pressed={inquiry.is_lit(doubt.fact, share.level)}
              disabled={share.winters == 0}
              on.click={inquiry.toggle_level(doubt.fact, share.level)}
            >
              {name}
            </button>
            if share.level == @real { " " <span class="real">"real"</span> }
          }
          "gain" => <b>{findings.difference(share.gain)}</b>
          else => "{@table.cell_text(share, field)}"
        }
      }
    </data_table.Table>
    <p class="to-fans">
      if inquiry.spotlight is some(lit) and lit.fact == doubt.fact {
        <button class="link" on.click={go_to("trial-{given}")}>
          "See its {lit.winters.size.with_noun("winter", "winters")} in the fans"
        </button>
      }
    </p>
  </div>
}
