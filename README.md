# The Board of Hindsight

Take an icebreaker and six ships through the ice to Vesper, on patchy reports. The newspapers then
judge how it turned out. The Board replays each of your orders in a hundred winters that you couldn't
have told apart, and judges the choice. You may end up a lucky fool.

It's a web page written in Stet, whose pages are experimental. It has only been tried in Chromium.

    stet run --watch    # serves it at http://127.0.0.1:8080, and needs Node 22.15 or later
    stet prove          # proves the claims
    stet test           # runs the tests, most of the page's in Chromium
    stet release        # writes the site to site/dist

## How to play

1. **Sail.** There are four legs and three incidents. Each order's card shows what it may meet, the
   odds, and what that would cost. Get in before the harbour freezes. "How you're judged" has the scale.
2. **Read the papers.** They know only the result.
3. **Face the Board.** Each option gets a fan of a hundred voyages. Point at a rib, or move the
   slider, to see that winter under every option, with its chart and its log.
4. **Hear the verdict,** which is one of four titles.

A convoy's number fixes its winter, so "Copy a challenge" gives a friend the same one. The browser
keeps your latest voyage, which is the last one played if you have several tabs, and the first title
that you earn on each convoy.

## The rules that it keeps

A winter is sixteen hidden facts, each at one of five levels, and a report gives a range for one of
them. What you meet on a course is filed as a report too. The code is in site/src/rules.

**Proved,** for every input on which the code returns:

- Every alternative winter agrees with all the reports that you had at that moment. No report is
  false of the real winter, and none is forgotten.
- You couldn't have told them apart. If another winter agrees with your reports after an order,
  that order would have gone exactly the same in it.
- A hearing has a hundred winters, and tries every option that was open once in each of them.
- The real winter gets no extra weight. A hearing is worked out from the voyage as it stood before the
  order, which holds the reports and not the winter. The order that you gave doesn't change it either.
- An option's outcome counts add up to a hundred, and each is the number of its voyages that ended
  that way. A voyage with a death is never counted under a milder heading.
- An order is sound just when no option averaged over 3 points more, and a blunder just when one
  averaged over 8 more. A commander whose orders were all sound is upheld, and one who blundered isn't.

**Only tested:**

- That the winters are drawn at the right odds. They're compared with sums done by hand, and with
  drawing blindly and throwing away what doesn't fit.
- That a whole voyage so far, and not just one order, reads the same in each of the hundred.
- What a course costs, which options are open, the points and their averages, the newspapers'
  judgment, and saving.
- What the page shows: the cards, the log, the chart, the fans, the counts and the verdict.

**What a finding means.** After the order on trial, the Board's own officer finishes each voyage. She
has only that voyage's reports, looks one stage ahead and never calls the aeroplane, so she's competent
and not perfect. A hundred winters are also only a sample, which is why a sound order is allowed a
margin. The real winter isn't put among the hundred, and isn't kept out if it's drawn by chance.

## The code

In site/src, rules/ has the game, words/ its prose, draw/ the canvas pictures and views/ the screens.
game.stet and inquiry.stet hold the state.

It uses Stet's look, tabs, dialog, toasts, data_table and zoomable. The bridge's chart isn't a
zoomable, because on a phone it follows the icebreaker by itself. A card's odds and the Board's scale
are short lists in a fixed order, and not data_tables. There are no shortcuts, since an order can't be
taken back and shouldn't be one stray key away, and no tooltips, which a finger can't reach.
