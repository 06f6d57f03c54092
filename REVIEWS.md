# Reviews

## 2027-01-09, of 8b73408

I found one small bug, in the layout on a phone, and none in the rules or the saving.

**What I tried,** all on the built page in Chromium:

- Six whole games, gentle and wild, four with kept mussels. After each year I checked every reach for the promised young, who made way, the kept marks and what a flood took, and checked the grants.
- Three wild games of 30 years, against a separate model of the fish. All 814 bites and 399 refusals in the logbook agreed with it, as did the drops and the timetable's counts. A game with all 13 beds loads in under a second.
- Double clicks on "Wild river", "Take it back", "Build it" and "Skip". Reloading during a year, taking it back and running it again. A second tab that takes back a year while it's being shown, or starts a new river under an open dialog. Shutting and opening a pumped passage. Full storage, and broken and odd saves.
- Windows from 320 to 1920 pixels wide, with a mouse and with a finger.

### Bug: on a narrow phone, "Skip" goes off the screen while a year is shown

- **Input:** on a 360 × 740 touch screen, in year 1, pick September for Old Landing, run the year, and press Pause on about 14 September.
- **Right answer:** Pause, Faster and Skip all stay on the screen, as every other screen's controls did, down to 320 pixels. README.md lists narrow screens as tested.
- **What it did:** Skip ran from x = 337 to 408, so its word and two thirds of the button were cut off, and the page could be scrolled sideways. Without pausing, it passes the edge in February, March, and August to December, by up to 36 pixels. At 390 pixels wide it's up to 6 over, or 18 when paused. At 412 it fits.

### For the owner to decide

1. **Two slow taps on "Wild river" can throw the river away.** "Start again" comes up under the right-hand third of that button. At 390 × 844, two taps there 0.4 seconds apart replaced a year-13 river, and the page has no way back. A true double tap or double click is ignored. Should the two buttons be kept apart?
2. **The advice doesn't warn that a flood will take a kept mussel.** On wild seed 19, rest Old Landing in year 2. In year 3, give it May again, keep Amber, and run the year. The advice speaks only of the new bed, and Amber is lost. The forecast, the map and the reach's panel do show the flood. README.md promises a warning only for young.
3. **The advice can urge boulders for young that they won't save.** On wild seed 1, run the first plan for three years, and keep all of Willow Pool. It says that the flood will take 9 young, and "Boulders would shelter them". Once the grant is spent, the panel says "No room for any of next year's 9 young". The boulders do save the grown mussels. README.md says that "at risk" ignores room.
4. **A bed that's wholly kept loses its young, and only its own panel says so.** On gentle seed 1, run the first plan for three years, and keep all of Willow Pool. Old Landing's timetable still offers "5 ↑ Willow", the advice is silent, and the next tally says just "3 rides". README.md allows this.
5. **On a phone, Mill Pond's name covers the end of Road Culvert's "dry" tag,** in a drought, when Mill Pond has a bed. It's like the covered flood tag in the last ticket.

## 2027-01-09, of aa77f30

A second review, of what the first didn't try. I found two small bugs, both in the layout on a phone, and none in the rules or the saving. The first review's bug and questions are still open.

**What I tried,** on the released page in Chromium:

- 1,280 random steps in eight games, gentle and wild, with orders, years and take-backs. At 160 points I compared the page with a fresh load of its save. They never differed, and nothing panicked.
- Old saves. Ten games, with 4 to 13 beds, have the same mussels, parents and grants here as on a build from before keeping (three wild ones) or from before wild rivers (seven gentle ones). The fingerprint tests also pass as JavaScript, by `stet test --js`.
- A tab left open on the last version while the new one keeps a mussel and plays on. A click in the old tab didn't overwrite the save. Also the Back button after another tab's year, and storage that's blocked.
- The logbook's search, a filter, five sorts and every page of 215 rows. Tracing a mussel that then leaves its bed, and comes back by a take-back. Winning with the logbook open.
- The keyboard: held keys, where the focus goes, and the zoomed map. Double clicks on the dialogs' other buttons, on "Mother" and on "Put boulders". Phones held sideways, short windows, dark mode and forced colors.

### Bug 1: on a phone, a July ride's label goes off the screen

- **Input:** gentle seed 1, on a touch screen 390 pixels wide. In year 1, make Iris the mother at Old Landing, and run two years. In year 3, rest Old Landing, make Linnet the mother at Willow Pool, pick July, and run the year.
- **Right answer:** each ride's label under the map can be read whole, since its last word is where the larvae dropped off. README.md lists narrow screens as tested.
- **What it did:** all three trout's labels ran past the edge, as in "Tilda Willow → Will", and the page grew to 414 pixels wide. At 360 they're up to 26 pixels over, which leaves "→ W". At 412, where "Skip" fits, they're up to 9 over. A bass's label in July is 4 over at 360.

### Bug 2: on a phone held sideways, a win opens with its headline and rank out of sight

- **Input:** on an 844 × 390 or 667 × 375 touch screen, play the game in site/src/rules/won_game.json up to year 13. Run that year, and press Skip.
- **Right answer:** the ending opens at its top, as it does upright. "Every headwater has mussels" and the rank are the news that it comes up to give.
- **What it did:** it opened scrolled down by 113 or 128 pixels, with both lines hidden. Nothing in view said that the game was won, until it was scrolled back up.

### For the owner to decide

1. **In a short window, running a year scrolls the map away.** On a first visit at 844 × 390, the part of the map in view goes from 51% to 12%, and the close-up of the lure isn't in view either. At 1093 × 530, a small laptop zoomed in, it goes from 96% to 41%. Pause and Skip come into view instead. Which matters more?
2. **The zoomed map doesn't follow the keyboard.** Press "Zoom in" twice, and Tab through the map. For 15 of its 17 signs, the focus is on a sign that's out of view.
3. **Closing an ending that came up by itself drops the focus.** After "Keep tending" or "Look around", no control has it. After any other year, it's on "Run year".
4. **The logbook can't be searched for one year.** Run the first plan for 12 years on gentle seed 1, and search for "Year 2". It gives 14 rows from eight years, of which 3 are year 2's. There's no filter for the year.
5. **The + on the map can be more than a bed holds.** In bug 1's year, Willow Pool shows "+15", and a bed holds twelve. It adds two years' young, and the later ones will push out some of the earlier. README.md says that it counts only those "that the bed has room for", which is true of each year alone.
