# Reviews

## 2027-01-09, of 8b73408

I found one small bug, in the layout on a phone, and none in the rules or the saving.

**What I tried,** all on the built page in Chromium:

- Six whole games, gentle and wild, four with kept mussels. After each year I checked every reach for the promised young, who made way, the kept marks and what a flood took, and checked the grants.
- Three wild games of 30 years, against a separate model of the fish. All 814 bites and 399 refusals in the logbook agreed with it, as did the drops and the timetable's counts. A game with all 13 beds loads in under a second.
- Double clicks on "Wild river", "Take it back", "Build it" and "Skip". Reloading during a year, taking it back and running it again. A second tab that takes back a year while it's being shown, or starts a new river under an open dialog. Shutting and opening a pumped passage. Full storage, and broken and odd saves.
- Windows from 320 to 1920 pixels wide, with a mouse and with a finger.

### Bug: on a narrow phone, "Skip" goes off the screen while a year is shown

- **Input:** on a 360 × 740 touch screen, in year 1, pick September for Old Landing, run the year, and press Pause on about 14 September.
- **Right answer:** Pause, Faster and Skip all stay on the screen, as every other screen's controls did, down to 320 pixels. README.md lists narrow screens as tested.
- **What it did:** Skip ran from x = 337 to 408, so its word and two thirds of the button were cut off, and the page could be scrolled sideways. Without pausing, it passes the edge in February, March, and August to December, by up to 36 pixels. At 390 pixels wide it's up to 6 over, or 18 when paused. At 412 it fits.

### For the owner to decide

1. **Two slow taps on "Wild river" can throw the river away.** "Start again" comes up under the right-hand third of that button. At 390 × 844, two taps there 0.4 seconds apart replaced a year-13 river, and the page has no way back. A true double tap or double click is ignored. Should the two buttons be kept apart?
2. **The advice doesn't warn that a flood will take a kept mussel.** On wild seed 19, rest Old Landing in year 2. In year 3, give it May again, keep Amber, and run the year. The advice speaks only of the new bed, and Amber is lost. The forecast, the map and the reach's panel do show the flood. README.md promises a warning only for young.
3. **The advice can urge boulders for young that they won't save.** On wild seed 1, run the first plan for three years, and keep all of Willow Pool. It says that the flood will take 9 young, and "Boulders would shelter them". Once the grant is spent, the panel says "No room for any of next year's 9 young". The boulders do save the grown mussels. README.md says that "at risk" ignores room.
4. **A bed that's wholly kept loses its young, and only its own panel says so.** On gentle seed 1, run the first plan for three years, and keep all of Willow Pool. Old Landing's timetable still offers "5 ↑ Willow", the advice is silent, and the next tally says just "3 rides". README.md allows this.
5. **On a phone, Mill Pond's name covers the end of Road Culvert's "dry" tag,** in a drought, when Mill Pond has a bed. It's like the covered flood tag in the last ticket.
