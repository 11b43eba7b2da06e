# The Board of Hindsight

Take an icebreaker and six ships through the ice to Vesper, on patchy reports. The newspapers then
judge how it turned out. The Board replays each of your orders in a hundred winters that you couldn't
have told apart, and judges the choice. You may end up a lucky fool.

It's a web page written in Stet, whose pages are experimental. It has only been tried in Chromium.

    stet run --watch    # serves it at http://127.0.0.1:8080, and needs Node 22.15 or later
    stet prove          # proves the claims
    stet test           # runs the tests, most of the page's in Chromium
    stet release        # writes the site to site/dist

## How to play

1. **Sail.** There are four legs and three incidents. Each order's card shows what it may meet, the
   odds, and what that would cost. Get in before the harbour freezes. "How you're judged" has the scale.
2. **Read the papers.** They know only the result.
3. **Face the Board.** Each option gets a fan of a hundred voyages. Point at a rib, or move the
   slider, to see that winter under every option, with its chart and its log.
4. **Hear the verdict,** which is one of four titles.

A convoy's number fixes its winter, so "Copy a challenge" gives a friend the same one. The browser
keeps your latest voyage, which is the last one played if you have several tabs, and the first title
that you earn on each convoy.

## The rules that it keeps

A winter is sixteen hidden facts, each at one of five levels, and a report gives a range for one of
them. What you meet on a course is filed as a report too. A voyage also has a hidden plan: which
incidents come and in what order, which reports arrive, and how vague they are. In a hearing, what had
happened before the order is the same in all hundred winters. What was still to come is drawn afresh
for each, at the odds that a real convoy would have from there. The code is in site/src/rules.

**Proved,** for every input on which the code returns:

- Every alternative winter agrees with all the reports that you had at that moment, and with the legs
  and incidents that you had met. No report is false of the real winter, and none is forgotten.
- Every voyage, real or alternative, has the four legs, with Voss once, either the caught ship or the
  sealer, and either the gale or the fog.
- You couldn't have told them apart. If another winter agrees with your reports after an order,
  that order would have gone exactly the same in it, on the same plan.
- A hearing has a hundred winters, and tries every option that was open once in each of them. Within
  one winter, every option meets the same incidents in the same order.
- Neither the real winter nor the real plan gets extra weight. A hearing is worked out from the voyage
  as it stood before the order, and two voyages that have had the same orders, stages and reports at
  each step are equal. The order on trial doesn't change the hearing either.
- An option's outcome counts add up to a hundred, and each is the number of its voyages that ended
  that way. A voyage with a death is never counted under a milder heading.
- An order is sound just when no option averaged over 3 points more, and a blunder just when one
  averaged over 8 more. A commander whose orders were all sound is upheld, and one who blundered isn't.

**Only tested:**

- That the winters, and what was still to come in each, are drawn at the right odds. They're compared
  with sums done by hand, and with drawing blindly and throwing away what doesn't fit.
- That two voyages which read the same on the page are shown the same hearing. The log tells some
  levels of an incident in the same words, so this is tried on all 9999 convoys, under every run of
  orders. Each winter keeps the level that was really met.
- That each convoy's number keeps its winter, incidents and reports, which saves and links rely on.
- That a whole voyage so far, and not just one order, reads the same in each of the hundred.
- What a course costs, which options are open, the points and their averages, the newspapers'
  judgment, and saving.
- What the page shows: the cards, the log, the chart, the fans, the counts and the verdict.

**What a finding means.** After the order on trial, the Board's own officer finishes each voyage. She
has only that voyage's reports, looks one stage ahead and never calls the aeroplane, so she's competent
and not perfect. A hundred winters are also only a sample, which is why a sound order is allowed a
margin. The real winter isn't put among the hundred, and isn't kept out if it's drawn by chance.

## The code

In site/src, rules/ has the game, words/ its prose, draw/ the canvas pictures and views/ the screens.
game.stet and inquiry.stet hold the state.

It uses Stet's look, tabs, dialog, toasts, data_table and zoomable. The bridge's chart isn't a
zoomable, because on a phone it follows the icebreaker by itself. A card's odds and the Board's scale
are short lists in a fixed order, and not data_tables. There are no shortcuts, since an order can't be
taken back and shouldn't be one stray key away, and no tooltips, which a finger can't reach.
