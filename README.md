# Mussels Need a Ferry

A river-keeping game in a web page. Mussels can't swim, so their young hitch rides: a mother waves a flap that looks like food, and a fish that bites leaves with larvae on its gills. You have thirty years to get mussels to the valley's three headwaters. A different fish goes to each, and none of your first lures tempts any of the three.

It's written in Stet, and drawn in HTML and SVG. Stet's pages are experimental, and this one has only been tried in Chromium.

    stet run --watch    # serves it at http://127.0.0.1:8080, with Node 22.15 or later
    stet test           # checks the code and runs its tests
    stet prove          # proves its claims
    stet release        # writes the site to site/dist

## How to play

1. **Pick a bed on the map, and choose its parents.** The chart shows each kind of fish's taste as a circle, and where the young will fall. Breed toward the fish that you need, and keep any mussel that you can't spare.
2. **Pick a month in the ferry timetable,** which shows who passes, who would bite, and where they'll be when the ride ends. A ? after a count means that another of your lures may put some of those fish off first.
3. **Pick a barrier** to spend grants on a fish passage. Once it's built, opening and shutting it is free. On a wild river that's where you pump it too, and a reach's Bed tab offers boulders.
4. **Run the year,** and watch. Two years after a ride, there's a bed where the larvae dropped off.

The Fish tab shows what each fish remembers, the Story tab traces a bed or a mussel back to the founders, and the logbook has every bite and flood. The game is saved in the browser, and you can take back a year. That asks first if you've made plans since, as they go with it.

## Keeping a mussel

Every mussel's card has a Keep button, on both kinds of river. One press keeps the mussel, and another lets it go. It's free, lasts from year to year, and is saved and taken back like any other plan.

- **A kept mussel never makes way for young.** In a full bed, the oldest that's neither a parent nor kept goes. One that you let go stays in its bed, as old as it was, until its turn comes.
- **A parent can be kept too,** and stays kept when it stops being a parent. Keeping changes no parent or month.
- **Keeping is no shelter.** A flood takes a kept mussel as it would any other, and that's the only way for one to leave its bed.
- **A kept mussel's card says "Kept", and its dot on the chart has a square around it.** A retired keeper still sees both.
- **You can keep a whole bed, and then it has no room for young.** A bed still holds twelve, so if all twelve are parents or kept, the young that are due there are lost, and the reach's panel says so beforehand.

## Wild rivers

A new river is gentle or wild. A gentle one has no weather, and so is a first visit, and every save from before there was a choice.

- **The forecast has this year and the next two,** up to year 30. Years 1 and 2 are fair. Years 3–9, 10–16, 17–23 and 24–30 each have two fair years, one warm, one cold, one drought, and two floods on different stretches. They're drawn from the river's seed, so nothing that you order or take back changes them.
- **Fish set out 15 days early in a warm year, and 15 late in a cold one.** Their pace and their day of return don't change.
- **In a drought, every passage counts as shut.** For 1 grant you can pump an open one, which then works as usual until the year ends, even if you shut it and open it again.
- **A flood hits one stretch:** the Lowlands (Reed Mouth, Old Landing, Heron Bend), the Brook (Alder Brook, Cress Riffle, Fern Spring), the Millstream (Willow Pool, Mill Pond, The Forks) or the Hills (the other four). It comes at the year's end, after the last larvae drop off and before any young are grown. From each reach it takes the young of this year's and last year's rides, and every grown mussel but the two parents. Those rides start no bed, but they stay in the logbook and the totals, and their fish remember them.
- **Boulders shelter a reach from every flood from that year on.** They cost 1 grant, and need no bed. Boulders and pumps need the grant in hand, are never paid for twice over, and aren't offered after retirement.
- **Young that a flood would take are "at risk",** at three a ride, and are left out of the + and "young next year". The advice warns of them before anything else, even in year 30.

## How a game ends

- **A ride in year 29 is the last that grows.** Years 29 and 30 each have a warning beside the advice, and in year 30 the advice urges no lure, month or passage. That year's rides still happen, and are in the logbook and the totals. They're never shown as young to come, and the panel of the reach where they ended says that they came too late.
- **The rank follows the winning year:** Pearl of the Valley up to 11, Master of Ferries from 12 to 15, Seasoned Keeper from 16 to 21, and Patient Keeper after that. A wild river's ending says that it was wild, and allows two more years: up to 13, 14 to 17, 18 to 23, and later. A win by year 29's rides comes "as you retired", and its last headwater is dated "At retirement".
- **A win stays on show.** The ending comes up by itself after the year that wins, and at retirement. In between, "See your win" in the top bar opens it, except while a year is being shown. The button goes if the win is taken back.
- **A retired keeper only looks.** No parent, month or passage can be changed, no mussel can be kept or let go, no boulders or pump can be bought, nothing invites it, and the map draws no planned rides. Taking back year 30 lets you give orders again. A save that already has orders from after retirement opens with them carried out.

## Small screens

The page is for phones from 320 × 568 upright and 667 × 375 sideways, and for every larger window.

- **A year starts with the whole map, Pause, Faster and Skip in view,** wherever the page was scrolled to. A zoomed map zooms out. In a short window the top bar scrolls away, and the map shrinks if it still has to, with larger names. When the year ends, the page goes back to its top, where the news is.
- **While a year is shown, the page never scrolls sideways.** The date, Pause, Faster and Skip are whole on every day. On an upright phone, the date has a line of its own.
- **Every ride's label is whole, all year.** It's beside its bar, or above it in a narrow window.
- **The ending opens at its top, with its headline and the result in view,** and so does every other dialog. If it's too tall for the window, the buttons at its foot stay put while the rest scrolls.

## What the owner has settled

- **A saved game must turn out the same in every later version,** with the same bites, beds, mussels and grants. A save holds just the seed, the kind of river and your orders, so a change to any rule or number would rewrite its past. Keeping only added orders, which no older save has. No rule has changed for a saved game yet, so a save has no version. Before one does, saves need a version, and the old ones need their old rules. So if a test in rules/fingerprints.tests fails, don't record a new answer.
- **The page never promises young that won't come.** The + on the map and a reach's panel count only the young that will be grown by retirement, that no flood would take, and that the bed has room for. While a year is shown, the + adds two years' young, and so can pass twelve.
- **A whole bed may be kept.** The young that are due there are then lost, and "at risk" still counts them.
- **A river is only replaced when you go to "Start again" and press it.** One press is enough. The question's answers come up below both kinds of river, so a second tap or click where you picked one does nothing, however soon or late it comes.
- **A ride may leave no mussel.** A bed has room for ten of a year's young, less one for each kept mussel that isn't a parent, or twelve if it's new, and later rides push out earlier ones.
- **Fish that come on one day take turns in the field guide's order,** which settles who gets a mother's last brood.
- **A browser that's killed can lose its last minute of play.**

## The rules that it keeps

These are proved, for every game:

- **The weather is always as forecast.** It depends only on the seed and the kind of river, and no order, year or take-back changes those. The forecast is this year's and the next two's, up to year 30. A gentle river is always fair, and a wild one has two fair years and then the stated mix in each run of seven.
- **A flood sweeps every reach of its stretch that has no boulders, and no other.** A swept bed is left with just its two parents, and nothing ever grows from a ride that ended there that year or the year before. No other bed shrinks, and a flood takes no other ride. Which reaches make up each stretch is only tested.
- **A kept mussel leaves its bed only in a flood,** and stays kept until then or until you let it go. A kept parent stays kept through a flood too. A mussel is only kept or let go by an order that names it, which costs nothing, moves no mussel and changes no parent or month.
- **In a full bed, the oldest mussel that's neither a parent nor kept makes way for a youngster.** If there's none, the bed stays as it is. That's proved for adding one youngster to a bed that's in order of age. That beds are in that order, and that running a year adds each of its young in this way, is only tested.
- **A passage works when it's open, and in a drought it must also be pumped that year.** A pump needs a drought, an open passage and a grant, and boulders need a wild river and a grant. Each costs one grant, is never paid for twice over, and can't be undone by another order.
- **A fish decides from the lure and its own past.** Shown a lure, it bites exactly when the lure's appeal to its kind is more than its wariness, and every bite and refusal on record was decided that way. Its wariness comes from its own bites on earlier dates, and never from a later one or another fish's. It never bites outside its kind's taste, or the same lure twice in a year, and three quiet years end its wariness.
- **No fish is passed over.** In each year that's run, every fish that's at a bed on any day of its month comes to the lure on one of those days. If it's willing, it bites, unless the mother has given all three of her broods by the end of that day. No mother gives more than three in a year.
- **Larvae survive only on a host, and drop off where that fish is after the stated days.** They die on carp and sunfish, and on nothing else. Two years on, each ride that no flood took raises the number of mussels in that reach by three, up to twelve.
- **Every new bed traces to actual rides.** Each bed but the first three, and each mussel but the founders, comes from a recorded bite whose larvae dropped off in that reach at least two years before. That bite's parents got to their own reach in the same way, so the chain always ends at a founder. The other way round, wherever larvae have had two years and no flood took them, there's a bed, and no bed is ever lost.
- **Each bite is at a lure that you put out:** that bed's chosen parents, in its chosen month, with that year's weather and passages. No mussel is its own mate.
- **An order changes only what it names,** though giving one parent the other's role swaps the two. Running a year changes none of your plans, except that a mussel that a flood took is no longer kept.
- **You start with two grants, and get one for each year and one for each new bed,** however many appear at once. A passage costs its price once, and grants are never overspent.
- **No fish is ever beyond a shut barrier or a dry passage,** and a passage is only open if it was built.
- **Each mussel born in the river has a shape and a twitch within 12 of the average of its own parents',** rounded down.
- **The page drops none of your saved orders, and swaps no river for another, unless you've said yes to a question.** That a new order gets into the save, and that each order is saved under the right year, is only tested.
- **Once you've retired, only taking back a year or starting a new river changes the save.**
- **The rides that are growing in a reach are counted correctly:** they're last year's rides that ended there, and that no flood has taken. If this year's flood would sweep the reach, each counts instead as three young at risk. Year 30's rides count as too late, and never as growing. How many young the page then promises, allowing for the room in the bed, is only tested.

The proofs take the amounts of appeal and wariness, each fish's travels and the passages' prices as the code gives them. The two rules about the save are proved of what the page asks the browser to store, and not of the storing itself. No proof covers how a click becomes an order, how a save is replayed or what the page draws. Nor does any show that nothing panics: indexes and sums that the compiler can't prove safe are checked at run time.

These are only tested:

- The amounts of appeal and wariness, and how markings and years lessen a memory.
- That a warm or a cold year moves a fish's climb by 15 days, and leaves its way home alone.
- That fish swim one reach at a time and winter at home, and that chance can pick any day of a fish's stay.
- Which fish gets a mother's last brood when several come on one day, and that a refusal is recorded just once.
- That the young's markings are mostly a parent's.
- That whole games, gentle and wild, with and without kept mussels, go as a slow, plain version of the year says (rules/model.tests).
- That saved games turn out as they did. rules/fingerprints.tests has recorded answers for every fish's place on every day, every taste and memory, the weather of 200 seeds, and each year of five saved games, sixty drawn gentle ones, thirty wild ones and twenty with kept mussels.
- That the young promised by the map and the panels are those that then come, however many mussels are kept, that the advice warns of young at risk first, and that otherwise year 30's advice urges no order.
- The figures and names that the tally and the logbook give for a flood.
- The rank of each winning year, and the ending for each set of settled headwaters.
- That the timetable agrees with what then happens: no more fish bite than it says, and those of a count with no ? all do, for as long as the broods last.
- That the game can be won. A simple automatic keeper wins it from three different seeds, on each kind of river.
- Where a question's answers come up, and all that "Small screens" says. Those are measured in Chromium, in windows from 320 to 2560 pixels wide, and the rides' labels in six widths for each month.
- All that the page shows, including where the fish are drawn, and saving, two tabs at once, the keyboard and narrow screens.

## Where the brief was silent

- The stated days are the host's: bass 30, darter 25, walleye 27 and trout 45. Every month has 30 days.
- Any mussel can be either parent, and none dies of age.
- A fish remembers only the lures that it bit. Chance decides just the day on which it looks, and the young's lures.
- "At risk" counts the young that are already in the gravel, whether or not the bed has room for them, and not rides that are only planned. The map's rings warn of those: one is on each pool that a forecast flood would sweep, with the year on the far bank from the reach's sign, and goes once the reach has boulders.
- A flood comes on 11 December. The logbook has a row for each reach that lost something, or one for the stretch if none did. The tally leaves out a count that's 0.
- A flood in year 30 counts that year's rides among its young, though they also came too late to grow.
- In a drought, the advice doesn't urge a first passage, since it would be dry.
- After you pick a kind of new river, the page still asks before it throws the old one away.
- On the chart, a fish's name moves if a dot would cover it. If the parents are too close, the father's badge steps aside, with a line to his true place. So does either parent's, if it would hide a kept mussel's dot.
- A new bed rests until you give it a month. Other plans carry over from year to year.
- Tabs share one river. If a tab has missed another's saves, a click in it only brings it up to date.
- If a save can't be read, the page says so and starts a new river. The browser keeps the old text, under "river-diary.unread".

## The code

It's all in site/src. rules/ has the rules and their claims, with no vars or views: start at wariness.stet, ledger.stet, season.stet, bed.stet and river.stet, and for wild rivers, weather.stet and flood.stet. game.stet and playback.stet have the state, and map/, panels/ and art/ draw it.

The page uses Stet's look, icons, dialogs, tabs and tooltips, extra/data_table for the timetable and the logbook, and extra/zoomable for the map. It leaves out these parts:

- extra/tree_view, since a story is one chain of rides, with no branches.
- extra/undo, since the saved orders already let a year be taken back, even after a reload.
- Toasts, since the news of a year should stay in view while you plan the next.
