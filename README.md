# Mussels Need a Ferry

This is a river-keeping game in a web page. Mussels can't swim, so their young hitch rides on fish. You have thirty years to get mussels to the valley's three headwaters. A different fish goes to each, and none of your first mussels tempts any of the three, so you have to breed some that do.

- A **reach** is one of the thirteen named places on the river.
- A **bed** is the mussels of one reach. You choose two of them as its parents, and a month in which the mother waves her **lure**, a flap that looks like food.
- A **ride** starts when a fish bites a lure and leaves with larvae on its gills. It ends where they drop off, and that's where they grow.
- A **grant** is the game's money. It pays for passages that let fish past the four barriers, and for pumps and boulders.

## Start it, and get a new bed

Run `stet run --watch`, which needs Node 22.15 or later, and open http://127.0.0.1:8080. On a first visit, the bed at Old Landing already has a lure planned for May.

1. Press **Run year 1**, and watch or press **Skip**. Three bass carry larvae upstream, and the map shows "+9" at Willow Pool.
2. Press **Run year 2**, and watch or press **Skip**. The advice now starts "There’s a new bed at Willow Pool!"
3. Press **Go to Willow Pool**. It has nine mussels, and you have 5 grants.

From then on, each year goes like this. Pick a bed, and choose its parents by the chart, where each kind of fish's taste is a circle. Pick a month in the timetable, which shows who would bite and where they'd go. Pick a barrier if you want a passage there, and run the year. The Fish tab shows what each fish remembers, the Story tab traces a bed or a mussel back to the founders, and the logbook has every bite and flood.

## The rules

A rule that starts with **Always** must hold in every game, whatever is changed later.

### Fish and rides

- **Always:** A fish bites exactly when the lure's appeal to its kind is more than its wariness. That wariness comes only from its own bites on earlier dates. It never bites outside its kind's taste, or the same lure twice in a year, and three quiet years end its wariness.
- **Always:** Every fish that's at a bed during its month comes to the lure on one of those days. A willing one bites unless the mother's broods are gone, and she has three a year.
- **Always:** Each bite is at a lure that you put out, with that bed's parents and month, and that year's weather and passages.
- **Always:** Larvae die on carp and sunfish. On any other fish they drop off where it is after the stated days: 30 for a bass, 25 for a darter, 27 for a walleye and 45 for a trout.
- Every month has 30 days. Chance decides just the day on which a fish looks, and the young's lures. Fish that come on one day take turns in the Fish tab's order.
- In the timetable, a ? after a count means that another of your lures may put some of those fish off first.

### Beds and their young

- **Always:** Two years after a ride, its three young are grown where they dropped off, unless a flood took them. They start a bed if there's none, and no bed is ever lost.
- **Always:** Every bed but the first three, and every mussel but their founders, traces back to a founder by actual rides.
- **Always:** A youngster's shape and twitch are each within 12 of its parents' average, rounded down. No mussel is its own mate.
- **Always:** A bed holds twelve. When it's full, the oldest mussel that's neither a parent nor kept makes way for each youngster, and if there's none, the youngster is lost. So later rides can push out earlier ones, and a wholly kept bed has no room for young.
- Any mussel can be either parent, and none dies of age. The young's markings are mostly a parent's.
- **Always:** The page never promises young that won't come. The + on the map and a reach's panel count only those that will be grown by retirement, escape the floods and find room. While a year is shown, the + adds two years' young, and so can pass twelve.

### Orders and keeping

- **Always:** An order changes only what it names, though giving one parent the other's role swaps the two. Your plans carry over from year to year, and a new bed rests until you give it a month.
- **Always:** A kept mussel stays kept, and in its bed, until you let it go or a flood takes it. Keeping and letting go are free, and move no mussel.
- The Keep button on a card does both, for parents too. A kept mussel's card says "Kept", and its dot on the chart has a square around it.
- On the chart, a fish's name moves if a dot would cover it. A parent's badge steps aside if it would hide the other's, or a kept mussel's dot.

### Grants and passages

- **Always:** You start with two grants, and get one for each year and one for each new bed. They're never overspent.
- **Always:** A passage costs its price once, and after that it's free to open and shut. No fish is ever beyond a barrier whose passage is unbuilt, shut or dry.

### Weather

A new river is gentle or wild. A first visit is gentle, and so is a save that names neither kind.

- **Always:** The weather depends only on the river's seed and kind. A gentle river is fair every year. On a wild one, years 1 and 2 are fair, and each following run of seven has two fair years, one warm, one cold, one drought, and two floods on different stretches.
- **Always:** A wild river's forecast has this year and the next two, up to year 30, and is never wrong.
- Fish set out 15 days early in a warm year and 15 late in a cold one, at their usual pace, and come home as usual.
- **Always:** In a drought, an open passage is dry unless you pump it. A pump can only be bought for a dry passage. It costs 1 grant, and lasts until the year ends, even if you shut the passage and open it again.
- The advice urges no first passage in a drought, since it would be dry.

### Floods

A flood hits one **stretch**: the Lowlands (Reed Mouth, Old Landing and Heron Bend), the Brook (Alder Brook, Cress Riffle and Fern Spring), the Millstream (Willow Pool, Mill Pond and The Forks) or the Hills (the other four). It comes on 11 December, after the last larvae drop off and before any young are grown.

- **Always:** A flood sweeps every reach of its stretch that has no boulders, and no other. It takes the young of this year's and last year's rides, and every grown mussel but the two parents, kept or not. Nothing else shrinks a bed.
- **Always:** Boulders shelter a reach of a wild river for good. They cost 1 grant, once, and need no bed. You buy them in its Bed tab.
- Young in the gravel that this year's flood would take are "at risk", at three a ride, whether or not they'd find room. The advice warns of them before anything else, even in year 30.
- The map rings each pool that a forecast flood would sweep, with the first such year on the far bank from its sign.
- A ride whose young were taken stays in the logbook and the totals, and its fish remembers it. The logbook has a row for each reach that lost something, or one for the stretch if none did. The tally leaves out a loss of 0.

### The end of a game

- A ride in year 29 is the last that grows, and years 29 and 30 each have a warning. Year 30's advice urges no lure, month or passage. Its rides still happen and are counted, among a flood's young too, but their reach's panel says that they came too late.
- The rank follows the winning year. It's Pearl of the Valley up to year 11, Master of Ferries up to 15, Seasoned Keeper up to 21, and Patient Keeper after that. A wild river allows two more years for each, and its ending says that it was wild. A win by year 29's rides comes "as you retired", and is dated "At retirement".
- The ending comes up by itself after the year that wins, and at retirement. In between, "See your win" opens it, except while a year is shown or once the win is taken back.
- **Always:** Once you've retired, only taking back a year or starting a new river changes the save. The page then invites no order and draws no planned ride, but it carries out any orders that the save already has.

### Saving

The browser saves just the seed, the kind of river and your orders, and the page replays them.

- **Always:** A saved game turns out the same in every later version. Saves have no version number, so before any rule or number changes, they need one, and old saves need their old rules. If a test in rules/fingerprints.tests fails, mend the code, and don't record a new answer.
- **Always:** No order is dropped and no river replaced unless you've said yes to a question. So taking back a year asks first if you've made plans since, and a new river needs one press of "Start again".
- Tabs share one river. If a tab has missed another's saves, a click in it only brings it up to date.
- If a save can't be read, the page says so and starts a new river. The old text stays under "river-diary.unread". A browser that's killed can lose its last minute of play.

### Small screens

The page is for phones from 320 × 568 upright and 667 × 375 sideways, and for every larger window.

- **Always:** "Start again" comes up below both kinds of river, so a second tap where you picked one does nothing.
- A year starts with the whole map, Pause, Faster and Skip in view, however the page was scrolled or zoomed. In a short window the top bar scrolls away, and the map shrinks if it still has to, with larger names. Skip stays off the spot where a phone's Run button floats. When the year ends, the page goes back to its top.
- While a year is shown, the page never scrolls sideways, and the date, the buttons and every ride's label are whole. In a narrow window a label goes above its bar, and on an upright phone the date has its own line.
- Every dialog opens at its top, and the buttons at its foot stay put while the rest scrolls.

## Known limits

- The advice doesn't warn of a flood that would take only grown mussels, even kept ones. It may urge boulders for young that have no room.
- Only its own panel says that a wholly kept bed will lose its young.
- The zoomed map doesn't follow the keyboard, and closing an ending that came up by itself drops the focus.
- The logbook can't be searched for one year.
- On a phone, Mill Pond's name can cover Road Culvert's "dry" tag.
- On a phone held sideways, a second tap on a barrier can land on "Build it". At 844 × 390, two taps on Iron Sluice spent 5 grants.

## What is proved, and what is only tested

The **Always** rules are proved for every game, apart from these, which are only tested:

- That saved games turn out the same is tested against recorded answers, for five saved games and 110 drawn ones.
- That the page promises only the young that come is tested over whole games. What's proved is the count of a reach's rides that are growing, at risk or too late.
- Who makes way is proved for one youngster and a bed in order of age. That beds are in that order, and that a year adds its young in that way, is tested.
- The rules about dropped orders and retirement are proved of what the page asks the browser to store. That each order gets into the save, under the right year, is tested, and so is the storing itself.
- Whatever a rule says that the page shows, offers or advises is tested, and so is where "Start again" comes up.

The proofs take the amounts of appeal and wariness, each fish's travels, the reaches of each stretch and the passages' prices as the code gives them, and tests check those. No proof covers how a click becomes an order, or how a save is replayed. Nor does any show that nothing panics, since an index or a sum that isn't proved safe is checked as the page runs.

The rules that aren't marked are only tested. The tests also compare whole games with a slow, plain model of the year, check the timetable against what then happens, and have an automatic keeper win on both kinds of river. Stet's pages are experimental, and this one has only been tried in Chromium, in windows from 320 to 2560 pixels wide.

## The code

It's written in Stet, and drawn in HTML and SVG.

    stet test       # checks the code and runs its tests
    stet prove      # proves its claims
    stet release    # writes the site to site/dist

Everything is in site/src.

- rules/ has the rules and their claims, with no vars or views. Start at river.stet, which is the game's state, and its parts in river/, which obey orders and run a year. What the page says of a river comes from chronicle.stet (the past), prospects.stet (young to come), outlook.stet (the timetable), ancestry.stet, milestones.stet and advice.stet.
- game.stet and playback.stet have the page's state, and map/, panels/ and art/ draw it. For small screens, start at app.css, year_in_view.stet and panels/new_river.css.
- Tests share helpers.tests to work the page, layout.tests to measure it, and rules/games.tests for games and their rivers.

The page uses Stet's look, icons, dialogs, tabs and tooltips, extra/data_table for the timetable and the logbook, and extra/zoomable for the map. It leaves out extra/tree_view, since a story is one chain with no branches, and extra/undo, since the saved orders already let a year be taken back. It has no toasts, since a year's news should stay in view while you plan the next.
