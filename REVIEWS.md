# Reviews

## 2027-01-09, at 6738cb5

**No bug was found.**

**Tried on the built page, in Chromium:**

- Eight voyages of random orders, from 320 to 1920 wide. In every hearing and against every rival, the
  counts, bars and levels on screen added up, and so did each account. Sailing again gave back the same
  bridge, word for word. Nothing scrolled sideways.
- Convoy 655 with all six ships sunk, sorted findings, and odd numbers in the box and in a link.
- Double clicks and double taps on "Take command", "Return to convoy" and "Sail again from here", and
  Enter held down. None gave a stray order, though a second tap 450 ms later does land on a card.
- Full storage over an existing save, blocked storage, storage cleared from another tab, saves that were
  cut short or weren't a career, and one with all 9999 convoys, which opens in about a second.
- Orders in two tabs at once. One was lost at 0 ms apart, as README.md warns, and none at 5 ms or more.

**Tried on the rules:** 7634 hearings on 1000 convoys. Nothing panicked, every winter fitted the reports,
and every sum held. A course that's no worse than another at any level trailed it 7 times, and never by
over a point, so the officer's faults didn't count against such a course.

**For the owner to decide.** None of these breaks a rule, but each could hurt a player.

1. **Should a title survive a killed browser?** README.md says that one "may lose its last saves", and
   that can be most of a voyage. On convoy 11, order "Take Skerry Lead", "Let her work herself free",
   "Take the Needle", "Run before it", "Take the Anvil", "Order him to keep station" and "Take Hunger
   Strait", two seconds apart, and hear the verdict. Chromium was killed 15 seconds later. On reopening,
   A Lucky Fool and the last four orders were gone, without a word. The convoy was waiting at the gale,
   still as a first sailing, so its title could be earned with hindsight.
2. **Should the voyage that earned a title stay readable?** After that same verdict, open "2. Beset" and
   press "Sail again from here". The save keeps only the first order. The title stands, but nothing leads
   back to the seven hearings or the account, short of giving six orders from memory. A player who meant
   "4. Gale" can't go there, or to harbour, until this practice has been sailed to its verdict. Neither
   the button nor README.md says that the judged voyage is given up.
3. **Is it enough to say that a close finding can differ, when the title can too?** The margins were
   settled earlier, on figures for findings alone. On 400 convoys, with the officer's orders and one in
   four at random, 3000 winters would have changed 18 titles, and lifted the censure in 11 of those. On
   convoy 29, order "Take Skerry Lead", "Let him go home", "Take the Needle", "Hold your course", "Take
   Gannet Reach", "Run before it" and "Take Hunger Strait". The second order is 8.89 behind, a blunder,
   and makes you a fool for good. Over 3000 winters it's 6.06 behind, and you'd be upheld.

**Also noticed:** at 390 wide, opening the seventh order from the findings leaves the row of hearings at
its start, so the one that's open is out of sight and none looks chosen.
