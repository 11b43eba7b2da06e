// The last screen, where the two judgments meet.
import browser
import fields
import extra/data_table
import widgets/toasts
import ../game
import ../inquiry
import ../rules/account { Account }
import ../rules/verdict { Title }
import ../words/findings
import ../words/orders
import ../words/press
import ./account as account_view { AccountView }

pub view Judgment() {
  live account = game.session.account()

  <main class="judgment">
    <div class="summing-up">
      <hgroup>
        <p class="eyebrow">"History will call you"</p>
        <h1>{inquiry.title.label}</h1>
        <p>{findings.epitaph(inquiry.title)}</p>
      </hgroup>
      <Practice/>
      <dl>
        <div>
          <dt>"The papers, on the result"</dt>
          <dd>"“{press.headline(game.command.voyage.convoy)}”"</dd>
        </div>
        <div>
          <dt>"The Board, on the choices"</dt>
          <dd>{findings.summary(inquiry.findings)}</dd>
        </div>
      </dl>
      <div class="row">
        <button class="primary" on.click={game.show(:briefing)}>"Take another convoy"</button>
        <button on.click={await share()}>"Copy a challenge"</button>
      </div>
    </div>
    <Quarters/>
    <AccountView account={@account}/>
    <FindingsTable account={@account}/>
  </main>
}

view Practice() {
  number = game.command.number

  if game.session.counts_as_practice(game.record) {
    <p class="practice">
      "This was practice. "
      if game.record.title_on(number) is some(title) {
        "Your title on convoy {number} stands: " <b>{title.label}</b> "."
      } else {
        "The title that your first sailing earned is no longer on record."
      }
    </p>
  }
}

fn share() {
  link = "{window.location.origin}{window.location.pathname}?convoy={game.command.number}"
  boast = match game.session.standing_title(game.record) {
    some(title) => "The Board of Hindsight calls me {title.label.lower_ascii()}."
    none => "I have faced the Board of Hindsight."
  }

  if await Clipboard.write("{boast} Try the same winter: {link}") {
    toasts.show("Copied. Whoever opens the link gets your winter.", kind: :success)
  } else {
    toasts.show("This browser wouldn’t copy it. Tell them to take convoy {game.command.number}.")
  }
}

// The four titles, with the result running up and the choices running across.
view Quarters() {
  <div class="quarters">
    <span></span>
    <span class="axis">"Censured"</span>
    <span class="axis">"Upheld"</span>
    for was_cheered in [true, false] {
      <span class="axis upright">
        if was_cheered { "Cheered" } else { "Jeered" }
      </span>
      for was_upheld in [false, true] { <Quarter title={verdict.title(was_cheered, was_upheld)}/> }
    }
  </div>
}

view Quarter(title: Title) {
  <div class="quarter" class.earned={title == inquiry.title}>
    <b>{title.label}</b>
    times = game.record.times_called(title)
    if times > 0 {
      <small>"on {times.with_noun("convoy", "convoys")} so far"</small>
    }
  </div>
}

data Row { turn: Int, day: Int, order: Text, best: Text, shortfall: Int, luck: Int, finding: Text }
Row is fields.Fields

fn rows(account: Account) -> List<Row> {
  List.filled_by(inquiry.rulings.size, turn => {
    ruling = inquiry.rulings[turn]
    Row {
      turn,
      day: game.command.decisions[turn].voyage.convoy.day,
      order: orders.words(ruling.given_trial().order),
      best: if ruling.shortfall == 0 {
        "The same"
      } else {
        orders.words(ruling.best_trial().order)
      },
      shortfall: ruling.shortfall,
      luck: account.steps[turn].luck,
      finding: ruling.finding.label,
    }
  })
}

view FindingsTable(account: Account) {
  live columns = [
    data_table.column("order", "Your order", sortable: false),
    data_table.column("day", "Day"),
    data_table.column("best", "The best order", sortable: false),
    data_table.column("shortfall", "Points behind", numeric: true),
    data_table.column("luck", "Luck", numeric: true),
    data_table.column("finding", "Finding"),
  ]
  live table = data_table.table(rows(account), row => "{row.turn}", @columns)

  <div class="findings">
    <data_table.Table table={@table} label="The Board’s findings">
      view cell(row, field) {
        match field {
          "order" => <button class="link" on.click={inquiry.reopen(row.turn)}>{row.order}</button>
          "shortfall" => "{findings.average(row.shortfall)}"
          "luck" => "{findings.difference(row.luck)}"
          "finding" => <b class="finding {inquiry.findings[row.turn].name}">{row.finding}</b>
          else => "{@table.cell_text(row, field)}"
        }
      }
    </data_table.Table>
  </div>
}
