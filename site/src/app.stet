import widgets/toasts
import ./game
import ./rules/record { Honor, Record }
import ./rules/session { Session }
import ./views/bridge { Bridge }
import ./views/briefing { Briefing }
import ./views/hearing { Inquiry }
import ./views/judgment { Judgment }
import ./views/newspaper { Newspaper }
import ./views/regulations { Regulations }

// The only title that's ever put on record is the one that the session has earned.
claim before Record.hear(held: held, title: title) {
  Session.to_save returned held
    and Session.honor returned some(Honor { number: held.number, title })
}

view Page() {
  <div id="top" class="dark" tabindex="-1">
    if game.screen != :briefing { <Masthead/> }
    match game.screen {
      :briefing => <Briefing/>
      :bridge => <Bridge/>
      :newspaper => <Newspaper/>
      :inquiry => <Inquiry/>
      :judgment => <Judgment/>
    }
    <toasts.ToastList/>
  </div>
}

view Masthead() {
  <header class="masthead">
    <button class="plain brand" on.click={game.show(:briefing)}>"The Board of Hindsight"</button>
    <span class="muted">"Convoy {game.command.number}"</span>
    <Regulations/>
  </header>
}
