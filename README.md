# Winter Hay by the Load

This is a hay seller's order book. It's a web app with its own server, written in Stet.

- **Horse owners** reserve a winter's bales, and request them a load at a time. A forecast tells them the day that they'll run out or the bales that they'll have left, so they can reserve more or release a surplus for others.
- **The farmer** opens the season, keeps the barn's count, and sees who will run short and who needs a load soon.
- **The farm,** which is the farmer and any farmhands, marks loads collected, and can download any season's to bill from. The app keeps no prices or payments.

## Trying it
Run these from the project's top. The first prints the date 60 days from today, and the second starts the server.

    python3 -c 'import datetime as d; print(d.date.today() + d.timedelta(60))'
    ADMIN_EMAIL=farmer@example.com ADMIN_PASSWORD=choose-a-password stet run --watch

Once it's serving, follow one owner's hay from the barn to a forecast. The steps take a new book, and work on any date.

1. **Open a season.** Go to http://127.0.0.1:8081, and sign in with the address and password above. Enter 500 for "Bales in the barn" and the printed date for "Season ends on", and press "Open the season".
2. **Join as an owner.** Go to the same address in a private window, and press "Create an account". Enter ann@example.com, the name Ann and a password, and press "Join". The server prints the mail that it would have sent. Copy the code from that into "Code", and press "Join" again.
3. **Reserve.** As Ann, enter 100 for "Bales for the winter", and press "Reserve".
4. **Request a load.** Press "Request a load", enter 20 bales and today's date, and press "Request".
5. **Collect it.** In the farmer's window, the load is under "Due now". Press "Mark collected".
6. **Get a forecast.** Ann's screen says "Too early to tell", since one load gives no pace. Press "Make a plan", enter 0 for "Bales at home" and 7 for "Bales fed a week", and press "Save".

Ann now sees "20 bales at home today" and **"39 bales to spare"**, with a button to release them. She has 100 bales, and will feed one on each of the 61 days from today through the season's last.

The farmer can also invite people and give them roles, on the People screen. Any farmer can demote or disable another. NOTES.md has all the rules, and who may do what.

## What's proved, and what's only tested
Something that's *proved* holds for every input. Something that's *only tested* has held in the cases that the tests try. These commands check both kinds:

    stet prove --thorough
    stet test --thorough --scripts

In short, it's proved that the hay adds up, that only the right people change it, that the book keeps its history, that owners can't read each other's hay, and that the forecasts' sums are right. The sections below say just how far each of those goes.

The proofs are about what the server saves and works out. So these four things are only tested, whichever rule they belong to:
- **The screens and the download are only tested.** This includes what a form sends, and the counts on the forecast's buttons.
- **It's only tested that a valid request is accepted,** and saves what was asked for, unless a section below says more.
- **Dates are mostly only tested.** That covers today's date at the farm, the day that's saved with any change but a pickup, and most limits on dates.
- **Who has which role is only tested,** and so is signing people out. The proofs go by a person's role. They do show that joining gives an owner's rank, and that no two roles share a rank.

### The hay adds up
Two limits are checked on every change, against saved totals:
- An owner's collected and requested loads never exceed their reservation, and only bales not yet requested can be released.
- Uncollected reservations never add up to more than the book has in the barn.

**These are proved:**
- The totals always match the loads, the reservations and the barn's log, and the two checks refuse just the counts that don't fit.
- "In the barn" is the season's stock less what's been collected, and "Reserved, not collected" is its reserved bales less the same.
- When a recount is saved, "In the barn" becomes just the number entered, which covers all that's reserved and not collected. A recount is refused if the figure that it was sent to replace is out of date.
- A change that's logged as a recount alters no reservation, load, plan or name, nor the season's terms.
- Saving or removing a plan changes no reservation, load, name or barn count.
- The server calls for another count just when one of two things has happened since the latest recount, going by ids. Either a pickup was marked with an earlier day than the recount's, or one with that day or an earlier one was undone.

**The tests alone cover** two owners claiming the same bales at once, and the figure for the free bales. They also show that every recount is logged as one, with its count and reason, that each marking gets an id, and that ids follow the order of events.

### Only the right people change it
**These are proved of every change:**
- Only its owner or the farmer changes a reservation's size, or saves or removes a plan.
- Only its owner or the farm changes a load, and only the farm says what was collected.
- Only the farmer changes the season, or adds, takes out or recounts stock.
- An owner can only add so many loads, and so many changes to their reservation, in a season.

**The tests alone cover** that limit's being 1,000 of each, who may have a plan, and refusing a plan from a stale screen or after the season. That only the farm sets someone else's name is checked on every change, and not proved.

### The book keeps its history
**These are proved:**
- Nothing in an earlier season's book changes. Its download does use the names that people have today.
- No line of the barn's log or of a reservation's history is rewritten. Each records who made the change, and a plan records who saved it last.
- A load is never removed. A canceled one never changes, and says truly whether its owner canceled it.
- Marking or recording a pickup saves who did it, and the day and the bales that were sent. If none were, it saves the bales that the load showed, on the farm's day at that moment.
- A pickup only leaves the bill with a record of its bales, its day, who had marked it and who undid it. That record is never changed or removed.
- Someone who is found in any season's order book keeps a name.

**The tests alone cover** finding people in those books, that a single press sends no day, and the order of "Latest collected".

### Owners can't read each other's hay
**These are proved:**
- Only its owner or the farm can read a reservation, its history, its loads and undos, or a plan. None of those can be saved under the wrong owner.
- An owner who asks for another's hay, the order book, the pickups, the barn's count, its warning or a download is refused. The refusal is the same whatever is in the book.
- The lookup that puts email addresses beside hay and loads gives an owner none.

**The tests alone cover** that each refusal reaches the person who asked, and that no other reply gives an owner an address or a hint of someone else's hay.

### The forecasts' sums are right
An owner who has a feeding plan gets a forecast by that plan. Anyone else gets one by the pace of their loads.

**These are proved,** from the figures that a forecast is given:
- Each kind gives a forecast just when NOTES.md says.
- At that pace or by that plan, releasing the spare bales leaves no day unfed, reserving the shortfall is just enough, and the day that hay runs out is the first without a full day's hay.
- By the loads, the pace is right, and the day that hay runs out is neither in the past nor after the season. If the pace has slowed, the earlier one is given just when the uncollected bales won't cover it, with a count that's just enough. This forecast's proofs assume that the loads fit their reservation, and that none is dated after today.
- By a plan, the hay at home, the first past day that it ran out, today's rate and the day of the next load are right. The next load is never put later than the day that hay runs out, if the waiting loads fit the reservation. This forecast assumes that uncollected bales are fetched in time.
- A plan's forecast is flagged just when one of its waiting loads was due before the count.
- The search for a plan's pickups finds each of its owner's from a given day on just once, in every season's book, and nobody else's.

**The tests alone cover** giving that search the count's day, giving the forecast its answer, finding an owner's other figures, and choosing between the two kinds. They also show that working out a plan's forecast doesn't fail, that the page warns of a flagged one and offers no release, and that the order book's totals and "Running low" are right.

### The rest
Everything else is only tested. The tests compare generated runs of two seasons with a plain tally, and break each rule on purpose. They also try generated requests, stale screens, lost replies, crashes, people who have left and a flood of canceled loads.

The proofs trust Stet's sign-in, and its store, which makes one change at a time. They cover the changes that this build makes. If another build saved the data, the server checks when it first starts that the totals add up, and that reservations, loads and logs are under the right season and owner.

## What the forecasts and the warnings can't tell you
**Without a plan, a forecast only knows when hay left the barn,** so it takes filling a loft for feeding. If an owner stays away, the loads can't tell whether they fed less or bought elsewhere. The forecast and its button take it that they fed less, so they may offer too few bales to reserve, or too many to release. A line under the forecast says how many more the earlier pace would take, but only once the uncollected bales don't cover it. So an owner may not see it until after they've released too many.

**A plan is only as good as its figures.** It says what an owner has at home and what they feed, and gives a forecast at once, with the day that the next load is needed. The app can't see a miscount, spoiled hay, hay bought elsewhere or a change of feed that nobody entered, so count again from time to time.

**A load that was taken and not marked can be counted twice,** once at home and once in the barn. While a load that was due before the plan's count is waiting, the forecast warns of that and offers no release. The warning has limits:
- It goes by the day that was requested. It misses a load that was taken early and wasn't due before the count, and hay that left with no request. It also shows for a load that's only late.
- It ends once the load is marked or canceled, even if it's marked with the wrong day.
- The figures still count the load twice, and "Release some" still works. The order book and "Running low" use those figures with no warning.

**A recount can't be lower than the bales that are reserved and not collected.** If the stack is that short, the farmer first releases some of an owner's, and then enters the count.

**A pickup that's put right after a recount moves the count again,** even if its day is before the recount, since the book can't know what the recount allowed for. Barn and Pickups then ask the farm to count again. The warning has limits:
- It goes by days. It misses a load that left before the count on the same day, and is marked afterward. It also misses an earlier one that's marked with the recount's day or a later one.
- It shows even if the figure is right, as when a pickup is marked and undone after the recount, on the same day.
- It corrects nothing, and owners can still reserve all that the book shows as free.
- It's only about recounts, and not the opening count or bales that are added or taken out.
- It misses a load that was requested before the recount, and marked after it by an earlier build, which didn't keep the order of markings.

## Working on it
Read AGENTS.md before you change anything. The tests need Node 22.15 or later, Python 3 and Chromium. After you change a saved type, run `stet accept` to record it. One test takes minutes, so it has a command of its own:

    stet build && PROGRAM=tmp/main PORT=8090 URL=http://127.0.0.1:8090 slow/flood.py

- **The server is in src/.** records.stet has the saved rows and their limits, state.stet the rules for every change, and access.stet who may do what. statements.stet gathers what an owner's screen shows, and recount_warning.stet decides when to ask for another count. The _spec files and privacy.stet are only for proofs. Most of the others export what the page calls.
- **A forecast passes through three places.** src/forecasting.stet finds an owner's figures. src/forecast.stet does the sums by the loads, and src/plan_forecast.stet by a plan. share/basis.stet says which of the two applies.
- **The page is in site/src/,** and starts in app.stet.
- **Most .tests files test the file beside them,** through the page too. stories.tests has longer scenes, including the example above, and helpers.tests and farms.tests have what the tests share. The scripts in test/ and slow/ run the built server, and share test/farm.py.

The page uses Stet's look, data table, dialogs, menus, toasts, avatars and icons. Stet has no part for charts here, so those are SVG. Loads, logs, people, plans and "Running low" are the look's lists and not data tables, since each is a line or two of words in a fixed order.

## Putting it online
Stet's pages are still experimental, so try each release in a browser before you ship it.

For a hosting service, run `stet release --verify --target x86_64-linux-gnu` and then `stet deploy docker`, which adds a Dockerfile and out/backup. `stet help deploy` lists the other targets. Ship everything in out/, and give it these settings:
- HOST=0.0.0.0 serves other machines, and PORT is 8080 by default. HOSTS lists the names that people call it by, separated by commas, such as notes.example.com or a router's nas.lan or nas.fritz.box. The server refuses any other, apart from an address or a local name such as localhost.
- STET_BEHIND_PROXY=https says that a proxy in front of it handles TLS. With no proxy, as on a local network, set it to `none`. Passwords and cookies then travel unencrypted.
- DATA is the folder that it saves in, which has to be on a disk that lasts. After the first start, set DATA_THERE=1, so that it won't start empty if that disk is missing. Back it up with `out/backup --from FOLDER --to NEW_FOLDER`, and never with cp.
- ADMIN_EMAIL and ADMIN_PASSWORD add the farmer. Use an address that's yours, since its mail can reset the password. If no farmer can sign in, a new address adds another.
- SMTP is the mail relay's HOST:PORT, and SMTP_LOGIN is user:password@HOST if it needs a login. MAIL_FROM is the sender's address, and SITE_URL is where a mail's links lead.
