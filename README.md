# The Board of Hindsight

Take an icebreaker and six ships through the ice to Vesper, on patchy reports. The newspapers then
judge how it turned out. The Board replays each of your orders in a hundred winters that you couldn't
have told apart, and judges the choice. You may end up a lucky fool.

It's a web page written in Stet, whose pages are experimental. It has only been tried in Chromium.

    stet run --watch    # serves it at http://127.0.0.1:8080, and needs Node 22.15 or later
    stet prove          # proves the claims
    stet test           # runs the tests, most of the page's in Chromium
    stet test --scripts # also runs those in test/, which need Python 3
    stet release        # writes the site to site/dist

One test is too slow for those: `stet build && SITE=site/tmp/site slow/restart_anywhere.py`.

## How to play

1. **Sail.** There are four legs and three incidents. Each order's card shows what it may meet, the
   odds, and what that would cost. Get in before the harbour freezes. "How you're judged" has the scale.
2. **Read the papers.** They know only the result.
3. **Face the Board.** Each option gets a fan of a hundred voyages. Point at a rib, or move the
   slider, to see that winter under every option, with its chart and its log. On a narrow screen, a
   button takes you to them and another back, and the chart slides sideways. The Board's working is
   under the chart, and a link by the fans leads to it. "Next hearing" stays in one place throughout,
   with "Hear the verdict" there in the last, and the open hearing stays in sight in the row.
4. **Hear the verdict,** which is one of four titles, with an account of your judgment and your luck.
5. **Try another order.** Open a hearing from the verdict's findings, and "Sail again from here".

A convoy's number fixes its winter, so "Copy a challenge" gives a friend the same one. Opening or
reloading a link always offers its convoy. The first screen says if the number in the box is waiting or
has a title. After play, it offers one that's neither, while there is one. After practice, a challenge
quotes the title that stands, or none if that's lost.

If the browser restarts its graphics, every picture comes back by itself, with whatever you had picked.

## The last day

On the last leg, each possible level of a course's card says "frozen out" if you'd arrive after the latest
last day that the reports allow, and "may be frozen out" if only after the earliest. Earlier stages' cards
and the aeroplane's give no such warning.

In the log, a report on the freeze-up keeps its own words for the range, but gives the last day that it
and the earlier reports allow together. A later report never changes an earlier line.

## The Board's working

A hearing compares your order with a *rival*. At first that's the other option with the highest average,
or the first on the page on a tie, and you can choose any other. Your *lead* is your average less the
rival's. A difference has two decimals and a sign, which is plus in your favour. Zero has no sign.

- **Where the points went** divides your lead under six heads, by what each costs against a sound
  convoy: ships sunk (30), holed (5) and gone home (20), lives (5), days (1) and being frozen out (50).
  Each is divided between this stage, as the convoy stands when that leg or incident is over, and later.
  A holed ship that sinks stops counting as holed, and the aeroplane's stage includes the passage after
  it. A sentence names the figure that most favours the better order, as a saving with no sign. Ties go
  to the earlier head, and then to this stage. With no lead, it says that they come out level.
- **What it turned on** takes each item of "What you knew" that was in doubt, and lists the levels that
  the reports allowed, mildest first. Each has its winters, your wins and losses in them, and its share
  of your lead. The real level is marked, and nothing else in the working depends on the real winter.
- **Picking a level** dims the other winters' ribs in every fan, and puts its first winter on the chart,
  under your order. A dimmed winter can still be picked, but a level with no winters can't. Picking it
  again clears it, and leaves the chart as it is. Counts and averages stay those of all hundred.
  Changing the rival keeps the level. Opening another hearing resets both, and so does coming back from
  the verdict.
- **The account,** at the verdict, opens at the first hearing's best average. For each order, *judgment*
  takes off its points behind. Its *luck* is the next hearing's best average, or your real points after
  the last order, less that order's average. So luck includes the chance of which hundred were drawn,
  and any difference between the officer's orders and the best.

## Sailing again

"Sail again from here" puts you on the bridge of the same convoy, in the real winter, just before the
order on trial. The earlier orders are already given, and any that was open can be given now. The rival,
level or winter that you had picked makes no difference.

- The bridge has exactly the day, ships, reports and odds that it had then, and nothing learned later.
- The new voyage is practice, even if the convoy's title was lost. It's saved at once, and waits like
  any other. From the first hearing it has no orders, so it waits once you give one.
- The Board hears all of its orders. It gets the same papers, hearings and account as a voyage sailed
  from harbour with those orders.
- **The judged voyage is given up.** Its title stands, but there's no way back to its hearings or its
  account. So whenever the button can be pressed, "This voyage’s hearings won’t be kept." is beside it.
- **It never takes the place of a waiting voyage,** since a convoy has only one and nothing drops it.
  So the button is disabled, and says why, until this voyage's verdict has been heard, and while another
  tab's voyage waits on the convoy. If that one stands at the very same point, the button goes to it.

## What the browser keeps

A voyage is *waiting* from its first order until its verdict is heard.

- Every waiting voyage is saved, one for each convoy, and nothing drops it. The first screen lists
  them, with the one most recently begun or given an order first. "Take command" on one returns to it.
- Your latest voyage is also offered when it isn't waiting. That's the last that you began, gave an
  order to, or first heard the verdict on.
- A convoy's title is the one that your first sailing earned. After that verdict, you can sail it
  afresh as practice. That voyage waits like any other, and its verdict names the title that stands.
- Tabs on one convoy follow each other. An order from a tab that had fallen behind is dropped, and the
  tab goes to the saved orders. One that has arrived is left to read on while another tab practises.
- An older page's save doesn't say whether a verdict was heard. Its voyage counts as heard if it's
  over and its convoy has a title.
- A title or a voyage that can't be read costs only itself, and if nothing can be read, a new career
  starts. The first screen says so on that visit, and the old text is kept under "career.unread".
- A convoy whose title was lost can earn one again, but not by a voyage that began as practice.

**The limits.** Clearing the browser's data forgets everything, and a killed browser may lose its last
saves. If its storage is full, the page says so and plays on unsaved. A browser has no lock on the save,
so of two orders given in different tabs within a few milliseconds, one may be lost. A tab that has been
open since before voyages waited drops all but its own when it saves, though it keeps the titles. Damage
that leaves a valid entry, such as one convoy's number turned into another's, can't be told from the
truth, and of two titles or voyages on one convoy, the first is kept.

## The rules that it keeps

A winter is sixteen hidden facts, each at one of five levels, and a report gives a range for one of
them. What you meet on a course is a report too, and the log tells every report. A voyage also has a
hidden plan: which incidents come and in what order, which reports arrive, and how vague they are. In a
hearing, what had happened before the order is the same in all hundred winters. What was still to come
is drawn afresh for each, at the odds that a real convoy would have from there, and the Board's own
*officer* gives the orders after the one on trial. The code is in site/src/rules.

**Proved,** for every convoy and any orders. The proofs are of the rules, so what the screens show of
them is only tested. They also don't rule out the code stopping with an error.

*The voyage*

- Every voyage, real or alternative, has the four legs, with Voss once, either the caught ship or the
  sealer, and either the gale or the fog. No report is false of the real winter, and none is forgotten.
- The options are the courses of the stage at hand, and the aeroplane while a passage is in doubt.
  Until the end there are at least two, and any other order is refused.
- A course meets the level that its winter really has, and a convoy is frozen out just when it arrives
  after that winter's last day. A blow falls on one ship, a second hole sinks her, and every death is
  counted. The aeroplane costs a day, and leaves neither passage in doubt.
- The last leg's warnings are just those under "The last day", and depend only on the voyage so far.
  Nobody is frozen out by a level that had no warning, and nobody gets in by one that said "frozen out".
- Each decision that the Board hears is the voyage as it stood after the orders before it, with the
  order that you then gave.

*The hearing*

- Every alternative winter agrees with all the reports that you had at that moment, and with the legs
  and incidents that you had met.
- You couldn't have told them apart. With your orders, and the real plan up to that moment, each of the
  hundred would have given exactly the same voyage so far.
- A hearing has a hundred winters, and tries every option that was open once in each of them. Within
  one winter, every option meets the same incidents in the same order.
- The officer gives every order after the one on trial, and can't see ahead. Two of her voyages with the
  same log and stages so far get the same next order, whatever is in store for each.
- Neither the real winter nor the real plan gets extra weight. Two commanders who have had the same
  orders, stages and reports at each step get the same hearing, whichever order is on trial, and the
  same ruling if they gave the same one.
- An option's outcome counts add up to a hundred, and each is the number of its voyages that ended
  that way. A voyage counts under the worst that's true of it.

*The judgment*

- A voyage's points follow the published scale, and no blow or delay earns any. An option's total
  counts each of the hundred winters once. Its wins over another are the winters in which it earned more.
- An order is sound just when no option averaged over 3 points more, and a blunder just when one
  averaged over 8 more. One that no option outscored in any of the hundred is never faulted.
- A commander is censured just when there was a blunder, or at least three doubtful orders. The papers
  cheer just when Vesper was reached in time, with nobody dead and at most one ship short. Only the
  Board can make you a fool, and only the papers lucky or a hero.
- The papers and the Board only come up once a voyage is over. The Board then rules on every order, and
  its hearings, findings and title always belong to that voyage.

*The working*

- The first rival is the other option with the highest average, and the first of them on a tie.
- Each of the twelve figures is what the two orders differ by under its head, at the prices above, when
  the stage is over or from there on. They add up to your lead. The one that's named is the first of
  those that most favour the better order, and none is named just when there's no lead.
- An item is listed just when it was in doubt, with each level that the reports allowed, mildest first.
  A level's winters, wins, losses and share are those of the winters that have it. Each item's winters
  add up to a hundred, and its shares to your lead.
- Two commanders who were told the same and ordered the same get the same figures and the same levels,
  against any rival.
- The account opens at the first hearing's best average. Each order's judgment and luck, as "The Board's
  working" defines them, bring it exactly to your real points, and judgment never adds any.

*Saving*

Your *record* is your saved voyages and titles. These rules are proved of each change that play makes to
it. But the page also rebuilds the record whenever it reads the save, to mend any damage, and that this
keeps every order, title and mark of practice is only tested.

- A voyage's number and orders bring it back exactly, finished or not. An edited one is sailed up to its
  first order that wasn't open. A record's saved text holds all of it.
- No order of a waiting voyage is lost or taken back, and only a verdict on those very orders ends its
  wait. An order is added just when its tab agrees with the record, or the record has no voyage on that
  convoy.
- A title is only awarded at the verdict, and is the one that was earned. It's never changed or removed,
  and a convoy never gets a second.
- A voyage that's begun on a titled convoy is practice. Practice earns no title, and stays practice while
  it waits. That it stays so when its first order is given is only tested.

*Sailing again*

- The new voyage is practice, with just the orders before the one on trial, and waits if there are any.
  No title and no other convoy's voyage changes. It's refused just when a different voyage is waiting
  on that convoy.
- It stands exactly as yours did before that order, with the same day, ships, reports and log.
- Two voyages with the same number and orders are the same voyage, however each began. The Board gives
  them the same hearings, findings and account, and calls them by the same title.

**Only tested:**

- That the winters, and what was still to come in each, are drawn at the right odds. They're compared
  with sums done by hand, for single facts and for pairs, and with drawing blindly and throwing away
  what doesn't fit.
- That the log tells every report, so that "the reports that you had" in the proofs are ones that you
  could read. It's tried by changing each fact of a winter in turn, and by comparing any of the 9999
  convoys that read alike.
- The last days that the log gives, and that its earlier lines stay as they were.
- That each convoy's number keeps its winter, incidents and reports from one version to the next, and
  each course its costs, which saves and links rely on.
- What a course costs at each level, which ship it strikes, the last day at each level of the
  freeze-up, and the odds on the cards.
- That the officer chooses well. The proofs only say what she's allowed to know.
- That the page gives the order that you clicked, saves after each one, and reads the save back from
  the browser.
- That damage to one title or voyage loses no other, and is told of. It's tried with a slip at every
  character of a save, and a cut at every length.
- That a tab catches up with another, what the first screen lists and offers, and what a verdict says
  of practice. Three tabs are played at random against a model of these rules.
- That "Sail again from here" goes back to the hearing that's open, whatever was picked, when it's
  disabled, and what it says. That the bridge, the papers and the Board's screens then read as they did
  from harbour is tried at three turns of an eleven-order voyage, with the ice on the bridge's chart.
- That no wreck's name overlaps another name, at any stop of any route. The names' widths are estimated.
- Which facts "What you knew" has, the mark on the real level, and what picking a level or a rival does.
  No hearing has been found with a level that has no winters, so that's only tried on a made-up one, and
  not on the page.
- That a point on a fan picks the winter whose rib is there, even while the fan is opening. It goes by
  the line from the pivot to the rib's boat, and not by the small bends on the way.
- That "Next hearing" keeps its place, at eight widths, and that the row follows the open hearing.
- That the pictures come back after a restart of the graphics. Scripts crash Chromium's GPU process,
  and compare every pixel.
- What the page draws from what it holds: the cards, the log, the chart, the fans, the counts, the
  averages, the working's bars and tables, the account's steps, the papers, the Board's words and a
  challenge's. The colours of the table of findings have only been looked at.

**What a finding means.** After the order on trial, the Board's own officer finishes each voyage. She
has only that voyage's reports, looks one stage ahead and never calls the aeroplane, so she's competent
and not perfect. A hundred winters are also only a sample, which is why a sound order is allowed a
margin. Even so, a close finding can differ from what more winters would give: along the best routes of
400 convoys, 3000 winters changed the finding on 9% of options. One finding can tip the verdict, so the
sample, or her imperfect orders, can decide a title as well as a finding. She, the hundred winters and the
margins stay as they are, since shared challenges rely on them. The real winter isn't put among the
hundred, and isn't kept out if it's drawn by chance.

## The code

In site/src, rules/ has the game, words/ its prose, draw/ the canvas pictures and views/ the screens.
game.stet holds the state, most of it in one Session, and inquiry.stet what's being looked at in a
hearing. Every picture is on views/canvas.stet's Canvas, which paints it again after a restart of the
graphics. rules/history.stet is only for the proofs, and proofs/ keeps those that took a long search.

It uses Stet's look, tabs, dialog, toasts, data_table and zoomable. The bridge's chart isn't a
zoomable, because on a phone it follows the icebreaker by itself. Nor is a hearing's on a narrow screen,
where it only has to slide sideways at a size that can be read. A card's odds, the Board's scale and the
waiting voyages are lists in a fixed order, and not data_tables. Nor are the working's bars and the
account's steps, which are pictures on a common scale. They're markup and not canvas, so that their
numbers keep their size on a phone. In high contrast only those numbers show. There are no shortcuts, since
an order can't be taken back and shouldn't be one stray key away, and no tooltips, which a finger can't
reach.
