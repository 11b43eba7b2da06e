# Reviews

The bug below has since been fixed, and the owner has answered all five questions. README.md says what
holds today.

## 2027-01-09, at c3f5c41

This looked where the review below didn't, mostly at the canvases, the device and the browser's history.

**One bug was found. It loses no data, and changes no finding.**

1. **After the browser restarts its graphics, the chart and the fans stay broken, and a rib picks the
   wrong winter.** A driver's reset can do this to a player. I did it by DevTools'
   `Browser.crashGpuProcess`, at 1280 wide, in a Chromium started with `--enable-gpu
   --ignore-gpu-blocklist --use-gl=angle --use-angle=swiftshader --enable-unsafe-swiftshader`.
   - *Input:* on convoy 11, order "Take Skerry Lead", "Let her work herself free" and "Take the Needle",
     and restart the graphics. Or go on with "Run before it", "Take the Anvil", "Order him to keep
     station" and "Take Hunger Strait", face the Board, and restart them in "1. Skerries".
   - *Right answer:* the same pictures as before, since the browser gives the canvases back at once.
     SPEC.md has the outcomes drawn as a fan, and README.md says "Point at a rib … to see that winter".
   - *On the bridge,* the land, the ice and the names vanish, and the convoy is drawn at half size in the
     top left corner. Two orders later it's still so, with no land and names too small to read.
   - *In the hearing,* all three fans and the chart go blank. At the next click they come back at half
     size, and no longer match the pointer. Clicking the red end of the first fan's rim, where lives were
     lost, gives "Winter 47: all through, day 20, 95 points". The next hearing has good fans, but its
     chart is still broken. Nothing tells the player that leaving the screen and coming back mends it.

**Tried, with nothing wrong:**

- Every rib of a hearing's three fans, by pointer. Each fan gave a hundred different winters, whose
  outcomes matched the rim and the counts. Also the slider, a tap, a scroll across a fan, and a turned phone.
- A whole game by keyboard, through to sailing again. A light device, and reduced motion.
- Back and Forward between two copies of a voyage, a frozen tab, and a reload during a passage.
- Full storage with a change of tab, and storage that's then freed, which saved the missed orders.
- A real save from the page at 1a732f8, and a tab of that page left open. It dropped no voyage, though
  README.md warns that it would. Built with today's Stet, it says that it couldn't save.
- Sailing again 41 times in one tab, with memory level at 13 MB. At a sixth of the speed, the Board took
  about 2 seconds to sit.
- Random orders on all 9999 convoys. Each of the 69993 courses cost what its card said, and the real
  winters met the cards' odds, within the error of the sample.

**For the owner to decide,** beside the three below, which are still open.

1. **Should a last leg's card say that it will be too late?** README.md says that a card shows what an
   order "would cost". On convoy 150, order "Take the Outer Bank", "Hold your course", "Take the Needle",
   "Run before it", "Take Gannet Reach" and "Order him to keep station". It's day 12, and the last day is
   15. Lantern Road's card gives 4 or 5 days and no harm, though it's certain to be frozen out. That's a
   blunder by 51.88 points, and only adding the days to the calendar would have warned of it.
2. **Should the officer's faults be able to censure you?** README.md says that she's "not perfect". At the
   third incident of 200 convoys, I sailed the same hundred winters with the Board's own best orders on
   the last leg, the aeroplane included. That changed the finding on 17 of 572 options, in both
   directions. On convoy 26, order "Take Skerry Lead", "Go back and cut her out", "Take the Needle",
   "Shelter behind the point", "Take Gannet Reach" and "Order him to keep station". That's 9.08 behind, a
   blunder, and would be 7.92, only doubtful.

**Also noticed:**

- At 390 wide, "Next hearing" moves by up to 48 pixels between hearings. On the ticket's voyage of convoy
  7, a tap on its middle in the fifth hearing, repeated in the same spot, hits "Skip to the verdict".
- With forced colours, as in Windows' high contrast, the working's bars and the account's steps vanish.
  Their numbers stay.

## 2027-01-09, at 6738cb5

**No bug was found.**

**Tried on the built page, in Chromium:**

- Eight voyages of random orders, from 320 to 1920 wide. In every hearing and against every rival, the
  counts, bars and levels on screen added up, and so did each account. Sailing again gave back the same
  bridge, word for word. Nothing scrolled sideways.
- Convoy 655 with all six ships sunk, sorted findings, and odd numbers in the box and in a link.
- Double clicks and double taps on "Take command", "Return to convoy" and "Sail again from here", and
  Enter held down. None gave a stray order, though a second tap 450 ms later does land on a card.
- Full storage over an existing save, blocked storage, storage cleared from another tab, saves that were
  cut short or weren't a career, and one with all 9999 convoys, which opens in about a second.
- Orders in two tabs at once. One was lost at 0 ms apart, as README.md warns, and none at 5 ms or more.

**Tried on the rules:** 7634 hearings on 1000 convoys. Nothing panicked, every winter fitted the reports,
and every sum held. A course that's no worse than another at any level trailed it 7 times, and never by
over a point, so the officer's faults didn't count against such a course.

**For the owner to decide.** None of these breaks a rule, but each could hurt a player.

1. **Should a title survive a killed browser?** README.md says that one "may lose its last saves", and
   that can be most of a voyage. On convoy 11, order "Take Skerry Lead", "Let her work herself free",
   "Take the Needle", "Run before it", "Take the Anvil", "Order him to keep station" and "Take Hunger
   Strait", two seconds apart, and hear the verdict. Chromium was killed 15 seconds later. On reopening,
   A Lucky Fool and the last four orders were gone, without a word. The convoy was waiting at the gale,
   still as a first sailing, so its title could be earned with hindsight.
2. **Should the voyage that earned a title stay readable?** After that same verdict, open "2. Beset" and
   press "Sail again from here". The save keeps only the first order. The title stands, but nothing leads
   back to the seven hearings or the account, short of giving six orders from memory. A player who meant
   "4. Gale" can't go there, or to harbour, until this practice has been sailed to its verdict. Neither
   the button nor README.md says that the judged voyage is given up.
3. **Is it enough to say that a close finding can differ, when the title can too?** The margins were
   settled earlier, on figures for findings alone. On 400 convoys, with the officer's orders and one in
   four at random, 3000 winters would have changed 18 titles, and lifted the censure in 11 of those. On
   convoy 29, order "Take Skerry Lead", "Let him go home", "Take the Needle", "Hold your course", "Take
   Gannet Reach", "Run before it" and "Take Hunger Strait". The second order is 8.89 behind, a blunder,
   and makes you a fool for good. Over 3000 winters it's 6.06 behind, and you'd be upheld.

**Also noticed:** at 390 wide, opening the seventh order from the findings leaves the row of hearings at
its start, so the one that's open is out of sight and none looks chosen.
