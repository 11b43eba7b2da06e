# The Board of Hindsight

This is a game about the difference between choosing well and being lucky. You take an icebreaker and
six ships through the ice to Vesper, on patchy reports. The newspapers then judge how it turned out.
The Board replays each of your orders in a hundred winters that you couldn't have told apart, and
judges the choice.

It's a web page written in Stet, whose pages are experimental, and it has only been tried in Chromium.

## Play a voyage

Run `stet run --watch`, which needs Node 22.15 or later, and open http://127.0.0.1:8080.

1. Type 11 under "Convoy number", and press "Take command". A number always gets the same winter.
2. Get to Vesper before its harbour freezes. Each order's card shows what it may meet, the odds and
   the cost, and "How you're judged" gives the points. This time, give these seven orders:
   1. Take Skerry Lead
   2. Let her work herself free
   3. Take the Needle
   4. Run before it
   5. Take the Anvil
   6. Order him to keep station
   7. Take Hunger Strait
3. Press "Read the papers". They say "Every Ship Safe at Vesper!"
4. Press "Face the Board", and go through your orders with "Next hearing". Each option gets a fan of a
   hundred voyages, and you can point at a rib to see one. The fourth hearing calls "Run before it" a
   blunder, because "Shelter behind the point" averages 12.24 points more.
5. In the last hearing, press "Hear the verdict". Your title is **A Lucky Fool**, and the Board says
   "Censured. 6 of 7 orders sound, and 3 black marks." The account shows that your judgment cost 17.67
   points and your luck brought 39.03.

To see what sheltering would have done, press "Run before it" in the verdict's findings, and then
"Sail again from here". To give a friend the same winter, press "Copy a challenge".

## What's proved, and what's only tested

It's proved, for every convoy and any orders, that the hearings are fair. Each of the hundred winters
agrees with all the reports that you had, every option is tried in the same hundred, the real winter
gets no extra weight, and the counts add up to a hundred. It's also proved that the findings, the title,
the working and the account follow from the points, and that no change that play makes to your record
loses a title or an order of a waiting voyage.

It's only tested that the winters are drawn at the right odds, that the log tells every report, that
the Board's officer chooses well, and that the browser's save is written, read and mended properly.
Everything that the screens show is only tested too. The proofs don't rule out the code stopping with
an error.

## The rules

Each section explains its terms, and then gives the rules that are proved and those that are only tested.

### The voyage

A winter is sixteen hidden facts, each at one of five levels, and a report gives a range for one of
them. What you meet on a course is a report too. A voyage also has a hidden plan, which says which
incidents come and in what order, which reports arrive, and how vague they are.

**Proved**

- Every voyage, real or alternative, has four legs and three incidents: Voss, either the caught ship or
  the sealer, and either the gale or the fog. No report is false of the real winter, and none is forgotten.
- The options are the courses of the stage at hand, and the aeroplane while a passage is in doubt.
  Until the end there are at least two, and any other order is refused.
- A course meets the level that its winter really has. A blow falls on one ship, a second hole sinks
  her, and every death is counted. The aeroplane costs a day, and leaves neither passage in doubt.

**Only tested**

- A convoy's number keeps its winter, incidents and reports from one version to the next, and each
  course keeps its costs. Saves and links rely on that.
- A card gives the right odds, and a course has the right cost at each level and strikes the right ship.
- The log tells every report, so the reports in the proofs are ones that you could read. This is tried
  by changing each fact of a winter in turn, and by comparing any of the 9999 convoys that read alike.

### The last day

**Proved**

- A convoy is frozen out just when it arrives after its winter's last day.
- On the last leg, each possible level of a course is marked "frozen out" if you'd arrive after the
  latest last day that the reports allow, and "may be frozen out" if only after the earliest. Earlier
  stages have no such warning. So nobody is frozen out by a level that had no warning, and nobody gets
  in by one that said "frozen out".

**Only tested**

- The last day is 23, 21, 19, 17 or 15, by the level of the freeze-up. The aeroplane's card has no warning.
- In the log, a report on the freeze-up keeps its own words for the range, but gives the last day that
  it and the earlier reports allow together. A later report never changes an earlier line.

### The hearings

What had happened before the order on trial is the same in all hundred winters, and what was still to
come is drawn afresh for each. The real winter isn't put among them, and isn't kept out if it's drawn by
chance. After the order on trial, the Board's own *officer* finishes each voyage.

**Proved**

- Each decision that the Board hears is the voyage as it stood after the orders before it, with the
  order that you then gave.
- Every alternative winter agrees with all the reports that you had at that moment, and with the legs
  and incidents that you had met. With your orders, and the real plan up to that moment, each would have
  given exactly the same voyage so far.
- A hearing has a hundred winters, and tries every option that was open once in each of them. Within
  one winter, every option meets the same incidents in the same order.
- The officer gives every later order, and can't see ahead. Two of her voyages with the same log and
  stages so far get the same next order, whatever is in store for each.
- Neither the real winter nor the real plan gets extra weight. Two commanders who have had the same
  orders, stages and reports at each step get the same hearing. If they then gave the same order, they
  get the same finding, and the same working against any rival.
- An option's outcome counts add up to a hundred, and each is the number of its voyages that ended
  that way. A voyage counts under the worst that's true of it.

**Only tested**

- The winters, and what was still to come in each, are drawn at the odds that a real convoy would have
  from there. They're compared with sums done by hand, for single facts and for pairs, and with drawing
  blindly and throwing away what doesn't fit.
- The officer chooses well. She looks one stage ahead and never calls the aeroplane, so she's competent
  and not perfect.

### The verdict

**Proved**

- A voyage's points follow the published scale, and no blow or delay earns any. An option's total
  counts each of the hundred winters once. Its wins over another are the winters in which it earned more.
- An order is sound just when no option averaged over 3 points more, and a blunder just when one
  averaged over 8 more. One that no option outscored in any of the hundred is never faulted.
- You're censured just when there was a blunder, or at least three doubtful orders. The papers cheer
  just when Vesper was reached in time, with nobody dead and at most one ship short. Of the four titles,
  only the Board can make you a fool, and only the papers lucky or a hero.
- The papers and the Board only come up once a voyage is over. The Board then rules on every order, and
  its hearings, findings and title always belong to that voyage.
- The *account* opens at the first hearing's best average, and ends exactly at your real points. For
  each order, *judgment* takes off its points behind, and never adds any. Its *luck* is the next
  hearing's best average, or your real points after the last order, less that order's average.

**The limits.** A hundred winters are only a sample, which is why a sound order is allowed a margin.
Even so, along the best routes of 400 convoys, 3000 winters changed the finding on 9% of options. One
finding can tip the verdict, so the sample, or the officer's imperfect orders, can decide a title. Luck
includes the chance of which hundred were drawn, and any difference between her orders and the best.
Shared challenges rely on her, the hundred winters and the margins, so those mustn't change.

### The Board's working

The working is under a hearing's chart, and compares your order with a *rival*, which can be any other
option. Your *lead* is your average less the rival's.

**Proved**

- The first rival is the other option with the highest average, or the first on the page on a tie.
- "Where the points went" has twelve figures, which add up to your lead. There are six heads, priced by
  what each costs against a sound convoy: ships sunk (30), holed (5) and gone home (20), lives (5), days
  (1) and being frozen out (50). Each is divided between this stage, as the convoy stands when that leg
  or incident is over, and later. A holed ship that sinks stops counting as holed, and the aeroplane's
  stage includes the passage after it.
- The figure that's named is the one that most favours the better order. Ties go to the earlier head,
  and then to this stage. None is named just when there's no lead.
- "What it turned on" lists an item of "What you knew" just when it was in doubt, with each level that
  the reports allowed, mildest first. A level's wins, losses and share of your lead are those of the
  winters that have it. An item's winters add up to a hundred, and its shares to your lead.

**Only tested**

- A difference has two decimals and a sign, which is plus in your favour, and zero has no sign. The
  named figure is given as a saving with no sign. With no lead, the orders are said to come out level.
- "What you knew" has the facts that the choice hinged on, and the freeze-up. The real level is marked,
  which is the working's only use of the real winter.
- Picking a level dims the other winters' ribs in every fan, and puts its first winter on the chart,
  under your order. Counts and averages stay those of all hundred, and a dimmed winter can still be
  picked. Picking the level again clears it, and leaves the chart as it is.
- A level with no winters can't be picked. No hearing has been found with one, so such a level is only
  tried on a made-up hearing, and not on the page.
- Changing the rival keeps the level. Opening another hearing resets both, and so does coming back from
  the verdict.

### Saving and practice

Your *record* is your saved voyages, one for each convoy, and your titles. A voyage is *waiting* from
its first order until its verdict is heard.

**Proved,** of each change that play makes to the record

- A voyage's number and orders bring it back exactly, finished or not. An edited one is sailed up to its
  first order that wasn't open. A record's saved text holds all of it.
- No order of a waiting voyage is lost or taken back, and only a verdict on those very orders ends its
  wait. An order is added just when its tab agrees with the record, or the record has no voyage on that
  convoy.
- A title is only awarded at the verdict, and is the one that was earned. It's never changed or removed,
  and a convoy never gets a second.
- A voyage that's begun on a titled convoy is *practice*. Practice earns no title, even if the first was
  lost, and stays practice while it waits.

**Only tested**

- The page gives the order that you clicked, and saves after each one. Practice stays practice when its
  first order is given. The page rebuilds the record whenever it reads the save, and that keeps every
  order, title and mark of practice.
- The first screen lists the waiting voyages, with the one most recently begun or given an order first,
  and "Take command" on one returns to it. It also offers your latest voyage when that isn't waiting,
  which is the last that you began, gave an order to, or first heard the verdict on.
- Opening or reloading a link always offers its convoy. The first screen says if the number in the box is
  waiting or has a title. After play, it offers one that's neither, while there is one.
- After practice, the verdict and a challenge name the title that stands, or none if that's lost. A
  convoy whose title was lost can earn one again.
- Tabs on one convoy follow each other. An order from a tab that had fallen behind is dropped, and the
  tab goes to the saved orders. One that has arrived is left to read on while another tab practises.
  Three tabs are played at random against a model of these rules.
- An older page's save doesn't say whether a voyage was heard, or was practice. On a titled convoy, its
  voyage counts as heard if it's over, and as practice if it isn't. Its verdict also calls it practice
  if it earns another title than the one that stands.
- A title or a voyage that can't be read costs only itself, and if nothing can be read, a new record
  starts. The first screen says so on that visit, and the old text is kept under "career.unread". This
  is tried with a slip at every character of a save, and a cut at every length.

**The limits.** Clearing the browser's data forgets everything, and a killed browser may lose its last
saves. If its storage is full, the page says so and plays on unsaved. A browser has no lock on the save,
so of two orders given in different tabs within a few milliseconds, one may be lost. A tab that has been
open since before voyages waited drops all but its own when it saves, though it keeps the titles. Damage
that leaves a valid entry, such as one convoy's number turned into another's, can't be told from the
truth, and of two titles or voyages on one convoy, the first is kept.

### Sailing again

"Sail again from here" puts you back on the bridge, in the real winter, just before the order on trial.
It gives up the judged voyage, so there's no way back to its hearings or its account.

**Proved**

- The new voyage is practice, even if the convoy's title was lost. It has just the orders before the one
  on trial, and waits if there are any. No title and no other convoy's voyage changes.
- It stands exactly as yours did then, with the same day, ships, reports and log, and nothing learned later.
- It's refused just when a different voyage is waiting on that convoy. That's this one until its verdict
  has been heard, or another tab's, unless that stands at the very same point.
- Two voyages with the same number and orders get the same hearings, findings and account, and are called
  by the same title, whether they were sailed from harbour or again.

**Only tested**

- The button goes by the hearing that's open, whatever rival, level or winter you had picked, and the new
  voyage is saved at once. If another tab's voyage stands at that very point, the button goes to it.
- When it's refused, the button is disabled and says why. Whenever it can be pressed, "This voyage’s
  hearings won’t be kept." is beside it.
- The bridge, with its odds and its ice, the papers and the Board's screens read as they did from
  harbour. This is tried at three turns of an eleven-order voyage.

### The screens

**Only tested**

- The cards, the log, the chart, the fans, the counts, the averages, the working's bars and tables, the
  account's steps, the papers, the Board's words and a challenge's all show what the page holds. The
  colours of the table of findings have only been looked at.
- Pointing at a rib, or moving the slider, shows that winter under every option, with its chart and its
  log. A point picks the winter whose rib is there, even while the fan is opening. It goes by the line
  from the pivot to the rib's boat, and not by the small bends on the way.
- A link by the fans leads to the working. On a narrow screen, a button leads to the chart and another
  back, and the chart slides sideways.
- "Next hearing" stays in one place, with "Hear the verdict" there in the last hearing, which is tried at
  eight widths. The open hearing stays in sight in its row.
- No wreck's name overlaps another name, at any stop of any route. The names' widths are estimated.
- If the browser restarts its graphics, every picture comes back by itself, with whatever you had picked.
  Scripts crash Chromium's GPU process, and compare the pictures by one rule, whose limit is zero: none
  may be blank or change its size on the screen, and no pixel may differ.

## The code

    stet prove          # proves the claims
    stet test           # runs the tests, most of the page's in Chromium
    stet test --scripts # also runs those in test/, which need Python 3
    stet release        # writes the site to site/dist

One test is too slow for those, and is run by `stet build && SITE=site/tmp/site slow/restart_anywhere.py`.
It restarts the graphics on every screen, and compares with a browser that's never restarted.

The scripts run Chromium without multisampling, so that the same strokes always give the same pixels. If
a test of a restart fails and test/same_strokes_same_pixels.py does too, suspect the browser before the
page.

The program is in site/src.

- rules/ has the game and its claims. record.stet has the rules of the record, saved_voyage.stet a saved
  voyage and its replay, save.stet the reading of old and damaged saves, and practice.stet what counts as
  practice. history.stet is only for the proofs.
- words/ has the prose, draw/ the canvas pictures and views/ the screens. Every picture is on
  views/canvas.stet's Canvas, which paints it again after a restart of the graphics.
- game.stet holds the state, most of it in one Session, and inquiry.stet holds what's being looked at in
  a hearing.
- A file's tests are beside it, under its name. A rule that spans several screens has a file of tests
  at the top, such as saving.tests or tabs.tests. support/ has the voyages and steps that tests share.

In the code, an order's position in its voyage is its *turn*, and a `Decision` is an order with the
voyage as it then stood. The browser keeps the record under the name "career", and its titles under
"honors". proofs/ keeps the proofs that took a long search, and saved/ the types that have been saved.

The page uses Stet's look, tabs, dialog, toasts, data_table and zoomable. The bridge's chart isn't a
zoomable, because on a phone it follows the icebreaker by itself. Nor is a hearing's on a narrow screen,
where it only has to slide sideways at a size that can be read. A card's odds, the Board's scale and the
waiting voyages are lists in a fixed order, and not data_tables. Nor are the working's bars and the
account's steps, which are pictures on a common scale. They're markup and not canvas, so that their
numbers keep their size on a phone. In high contrast only those numbers show. There are no shortcuts, since
an order can't be taken back and shouldn't be one stray key away, and no tooltips, which a finger can't
reach.
