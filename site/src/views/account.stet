// The verdict's account, drawn as steps that go down the page. Each has a row to itself, so that no
// label can meet another.
import ../game
import ../rules/account { Account }
import ../words/findings
import ../words/orders

// The balances at the left and the right of the picture.
data Scale { low: Int, high: Int }

fn scale_of(account: Account) -> Scale {
  var low = account.closing, high = account.closing
  for i, step in account.steps {
    low = min(low, account.balance(i) + step.judgment)
    high = max(high, account.balance(i))
  }

  // A point is left on each side, so it has a width even if the account never moves.
  Scale { low: low - 100, high: high + 100 }
}

fn Scale.percent(self, balance: Int) -> F64 { 100.0 * F64(balance - @low) / F64(@high - @low) }

pub view AccountView(account: Account) {
  live scale = scale_of(account)
  live points = findings.points(game.command.voyage.convoy.points())

  <section class="account" aria-label="Judgment and luck">
    <h2>"Judgment and luck"</h2>
    <dl>
      <div><dt>"Opening figure"</dt><dd>{findings.average(account.opening)}</dd></div>
      <div>
        <dt><span class="swatch by-judgment"></span>"Judgment"</dt>
        <dd>{findings.difference(account.judgment())}</dd>
      </div>
      <div>
        <dt><span class="swatch by-luck"></span>"Luck"</dt>
        <dd>{findings.difference(account.luck())}</dd>
      </div>
      <div><dt>"Your real points"</dt><dd>{@points}</dd></div>
    </dl>
    <ol>
      <li>
        <span class="name">"The first hearing’s best average"</span>
        <End
          label="Opens at"
          scale={@scale}
          at={account.opening}
          figure={findings.average(account.opening)}
        />
      </li>
      for i, step in account.steps key i {
        judged = account.balance(i) + step.judgment
        <li>
          <span class="name">"{i + 1}. {orders.words(game.command.decisions[i].order)}"</span>
          <StepRow is_luck={false} scale={@scale} from={account.balance(i)} to={judged}/>
          <StepRow is_luck={true} scale={@scale} from={judged} to={judged + step.luck}/>
        </li>
      }
      <li>
        <span class="name">"Your real points"</span>
        <End label="Ends at" scale={@scale} at={account.closing} figure={@points}/>
      </li>
    </ol>
    if @scale.low <= 0 <= @scale.high {
      <small>"The dashed line is zero."</small>
    }
  </section>
}

view StepRow(is_luck: Bool, scale: Scale, from: Int, to: Int) {
  <span class="kind">
    if is_luck { "Luck" } else { "Judgment" }
  </span>
  <Track scale={scale}>
    <span class="joint above" style.left="{scale.percent(from)}%"></span>
    <span class="joint below" style.left="{scale.percent(to)}%"></span>
    if from != to {
      <span
        class="step {if is_luck { "by-luck" } else { "by-judgment" }}"
        style.left="{scale.percent(min(from, to))}%"
        style.width="{(scale.percent(to) - scale.percent(from)).abs()}%"
      ></span>
    }
  </Track>
  <b class.nil={from == to}>{findings.difference(to - from)}</b>
}

view End(label: Str, scale: Scale, at: Int, figure: Str) {
  <span class="kind">{label}</span>
  <Track scale={scale}><span class="mark" style.left="{scale.percent(at)}%"></span></Track>
  <b>{figure}</b>
}

view Track(scale: Scale, children: view()) {
  <span class="track">
    if scale.low <= 0 <= scale.high { <span class="zero" style.left="{scale.percent(0)}%"></span> }
    children()
  </span>
}
