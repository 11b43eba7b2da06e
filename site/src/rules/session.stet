// What the page holds: the command, the screen that's up, and the Board's rulings. They're one
// value so that no handler can leave the rulings of one voyage beside the command of another.
import ./account { Account }
import ./board
import ./record { Honor, Record }
import ./command { Command }
import ./doubts
import ./practice
import ./saved_voyage { SavedVoyage }
import ./verdict { Finding, Ruling, Title }
import ./voyage { Order }
import ./working { Working }

pub table Screen | is_ashore: Bool | shows_rulings: Bool {
  briefing       | false           | false
  bridge         | false           | false
  newspaper      | true            | false
  inquiry        | true            | true
  judgment       | true            | true
}

pub type Session {
  pub readonly command: Command,
  pub readonly is_practice: Bool,
  pub readonly screen: Screen,
  // This is empty until the Board has sat.
  pub readonly rulings: List<Ruling>,
}
  // Nobody judges a voyage before it's over, and the Board's screens have a ruling for every order.
  claim if @screen is :newspaper | :inquiry | :judgment { @command.voyage.is_over() }
  claim if @screen is :inquiry | :judgment or not @rulings.is_empty() {
    @command.voyage.is_over() and @rulings.size == @command.decisions.size
  }

  // Each ruling is on this command's decision of the same number.
  claim every i, ruling in @rulings { ruling == verdict.rule_on(@command.decisions[i]) }
  claim every i, ruling in @rulings { ruling.hearing == board.hear(@command.decisions[i].voyage) }
  claim every i, ruling in @rulings {
    doubts.is_hearing_of(ruling.hearing, @command.decisions[i].voyage)
  }

pub fn Session.new(take command: Command) -> Session {
  claim result.command == old command and result.screen == :briefing

  Session { command, is_practice: false, screen: :briefing, rulings: [] }
}

pub fn Session.to_save(self) -> SavedVoyage {
  claim result.number == @command.number and result.orders == @command.voyage.orders()
  claim result.is_practice == @is_practice

  saved_voyage.of(@command, @is_practice)
}

// Returns false, and does nothing, if that order isn't open now.
pub fn Session.give(edit self, order: Order) -> Bool {
  claim result == (old @command).voyage.options().has(order)
  claim @command.number == old @command.number and @screen == old @screen
  claim @command.voyage.orders()
    == (old @command).voyage.orders() + if result { [order] } else { [] }

  @command.give(order)
}

// Goes to the saved voyage, unless it's there already. Returns whether it had to.
pub fn Session.follow(edit self, saved: SavedVoyage) -> Bool {
  claim result == not (old self).to_save().matches(saved)
  claim if result {
    @command == saved.replay() and @is_practice == saved.is_practice
  } else {
    identical(self, old self)
  }

  if @to_save().matches(saved) { return false }
  screen: Screen = if @screen == :briefing { :briefing } else { :bridge }
  self = Session { command: saved.replay(), is_practice: saved.is_practice, screen, rulings: [] }
  true
}

// A screen that judges the voyage is refused until it's over. The Board sits when it's first
// needed.
pub fn Session.show(edit self, next: Screen) {
  claim @command == old @command
  claim if next is :briefing | :bridge or @command.voyage.is_over() { @screen == next }

  if next.is_ashore and not @command.voyage.is_over() { return }
  if next.shows_rulings and @rulings.is_empty() {
    @rulings = @command.decisions.map(verdict.rule_on)
  }

  @screen = next
}

pub fn Session.findings(self) -> List<Finding> {
  claim result.size == @rulings.size
  claim every i, finding in result { finding == verdict.rule_on(@command.decisions[i]).finding }

  @rulings.map(ruling => ruling.finding)
}

// The Board's working on one order, against the option at position `rival`.
pub fn Session.working(self, turn: Int, rival: Int) -> Working {
  spec ruling = @rulings[turn]
  claim result.lead
    == ruling.given_trial().total_score() - ruling.hearing.trials[rival].total_score()

  working.of(@command.decisions[turn].voyage, @rulings[turn], rival)
}

pub fn Session.account(self) -> Account {
  claim result.steps.size == @rulings.size
  claim every i, step in result.steps { step.judgment == -@rulings[i].shortfall }
  claim result.closing == 100 * @command.voyage.convoy.score()

  account.of(@rulings, @command.voyage.convoy)
}

// The papers judge this voyage's result, and the Board its orders.
pub fn Session.title(self) -> Title {
  spec is_censured = @rulings.any(ruling => ruling.finding == :blunder)
    or @rulings.count(ruling => ruling.finding == :doubtful) >= 3
  claim (result is :lucky_fool | :plain_fool) == is_censured
  claim (result is :hero | :lucky_fool) == verdict.is_cheered(@command.voyage.convoy)

  verdict.title(verdict.is_cheered(@command.voyage.convoy), verdict.is_upheld(@findings()))
}

// A title is only earned once the verdict has been given.
pub fn Session.honor(self) -> Honor? {
  claim result
    == if @screen == :judgment {
      some(Honor { number: @command.number, title: @title() })
    } else {
      none
    }

  if @screen != :judgment { return none }
  Honor { number: @command.number, title: @title() }
}

// Whether the verdict calls this voyage practice.
pub fn Session.counts_as_practice(self, record: Record) -> Bool {
  practice.counts(@is_practice, record.title_on(@command.number), :judged(@title()))
}

// The title that a challenge may quote. It's none after practice on a convoy whose title was lost.
pub fn Session.standing_title(self, record: Record) -> Title? {
  spec recorded = record.title_on(@command.number)
  claim if @is_practice or recorded is not none { result == recorded } else { result == @title() }

  if record.title_on(@command.number) is some(title) { return title }
  if @is_practice { none } else { @title() }
}

// The real winter and the real plan have no say in what the page holds. Two commanders who had been
// told the same get the same hearing, and if they gave the same order, the same finding and
// the same working.
pub proof fn luck_has_no_say(one: Session, other: Session, turn: Int) {
  require turn < min(one.rulings.size, other.rulings.size)
  require command.are_told_the_same(one.command, other.command, turn)
  claim one.rulings[turn].hearing == other.rulings[turn].hearing
  claim if one.command.decisions[turn].order == other.command.decisions[turn].order {
    one.rulings[turn] == other.rulings[turn]
  }

  claim if one.command.decisions[turn].order == other.command.decisions[turn].order {
    every rival in 0..one.rulings[turn].hearing.trials.size {
      if one.working(turn, rival) returns ours {
        if other.working(turn, rival) returns theirs { ours == theirs }
      }
    }
  }

  command.stand_alike(one.command, other.command, turn)
}

// How a voyage was begun has no say either. Two with the same number and orders get the same
// papers, hearings, account and title, whether they were sailed from harbour or again.
pub proof fn are_judged_alike(one: Session, other: Session) {
  require one.command.number == other.command.number
  require one.command.voyage.orders() == other.command.voyage.orders()
  require one.screen.shows_rulings and other.screen.shows_rulings
  claim one.command == other.command and one.rulings == other.rulings
  claim if one.account() returns ours {
    if other.account() returns theirs { ours == theirs }
  }

  claim one.title() == other.title()

  command.number_and_orders_are_all(one.command, other.command)
}
