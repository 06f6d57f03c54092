# Mussels Need a Ferry

A river-keeping game in a web page. Mussels can't swim, so their young hitch rides: a mother waves a flap that looks like food, and a fish that bites leaves with larvae on its gills. You have thirty years to get mussels to the valley's three headwaters. A different fish goes to each, and none of your first lures tempts any of the three.

It's written in Stet, and drawn in HTML and SVG. Stet's pages are experimental, and this one has only been tried in Chromium.

    stet run --watch    # serves it at http://127.0.0.1:8080, with Node 22.15 or later
    stet test           # checks the code and runs its tests
    stet prove          # proves its claims
    stet release        # writes the site to site/dist

## How to play

1. **Pick a bed on the map, and choose its parents.** The chart shows each kind of fish's taste as a circle, and where the young will fall. Breed toward the fish that you need.
2. **Pick a month in the ferry timetable,** which shows who passes, who would bite, and where they'll be when the ride ends.
3. **Pick a barrier** to spend grants on a fish passage. Once it's built, opening and shutting it is free.
4. **Run the year,** and watch. Two years after a ride, there's a bed where the larvae dropped off.

The Fish tab shows what each fish remembers, the Story tab traces a bed or a mussel back to the founders, and the logbook has every bite. The game is saved in the browser, and you can take back a year.

## The rules that it keeps

These are proved, for every game:

- **A fish decides from the lure and its own past.** It bites exactly when the lure's appeal to its kind is more than its wariness, and every bite on record was decided that way. Its wariness comes from its own bites, and from no other fish's. It never bites outside its kind's taste, or the same lure twice in a year, and three quiet years end its wariness.
- **Larvae survive only on a host, and drop off where that fish is after the stated days.** They die on carp and sunfish, and on nothing else.
- **Every new bed traces to actual rides.** Each bed but the first three, and each mussel but the founders, comes from a recorded bite whose larvae dropped off in that reach at least two years before. That bite's parents got to their own reach in the same way, so the chain always ends at a founder. The other way round, wherever larvae have had two years, there's a bed.
- **Each bite is at a lure that you put out:** that bed's chosen parents, in its chosen month, with that year's passages.
- **No fish is ever beyond a shut barrier,** a passage is only open if it was built, and grants are never overspent.
- **Breeding gives a shape and a twitch within 12 of the parents' average.**

These are only tested:

- The amounts of appeal and wariness, and how markings and years lessen a memory.
- That fish swim one reach at a time and winter at home, that each one at a bed comes to look, and that a mother has three broods a year.
- That a ride leaves three young, bred from its own parents, and that a bed keeps at most twelve.
- That the timetable agrees with what then happens. It goes by what the fish remember as the year begins, so a fish that bites at another bed first may turn out warier than it said.
- That the game can be won. A simple automatic keeper wins it from three different seeds.
- All that the page shows, including where the fish are drawn, and saving, two tabs at once, and narrow screens.

## Where the brief was silent

- The stated days are the host's: bass 30, darter 25, walleye 27 and trout 45. Every month has 30 days.
- Any mussel can be either parent, and none dies of age. In a full bed, the oldest that isn't a parent makes way.
- A fish remembers only the lures that it bit. Chance decides just the day on which it looks, and the young's lures.
- A new bed rests until you give it a month. Other plans carry over from year to year.
- A save holds the seed and your orders, and the river is rebuilt from them. So a change to the rules' numbers changes games that are already saved.

## The code

It's all in site/src. rules/ has the rules and their claims, with no vars or views: start at wariness.stet, ledger.stet and river.stet. game.stet and playback.stet have the state, and map/, panels/ and art/ draw it.

The page uses Stet's look, icons, dialogs, tabs and tooltips, extra/data_table for the timetable and the logbook, and extra/zoomable for the map. It leaves out these parts:

- extra/tree_view, since a story is one chain of rides, with no branches.
- extra/undo, since the saved orders already let a year be taken back, even after a reload.
- Toasts, since the news of a year should stay in view while you plan the next.
