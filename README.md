# Winter Hay by the Load

A hay seller's order book, written in Stet.

- **Horse owners** reserve a winter's bales and request them a load at a time. From their feeding plan, or else their pace so far, they see the day that they'll run out or the bales that they'll have left, and can reserve more or release a surplus.
- **The farmer** opens the season, keeps the barn's count or recounts it, and sees who will run short and who needs a load soon. They and their **farmhands** mark loads collected, and can download any season's to bill from.

Without a plan, a forecast only knows when hay left the barn, so it takes filling a loft for feeding. If an owner stays away, the loads can't tell whether they fed less or bought elsewhere. The forecast and its button take it that they fed less, so they may offer too few bales to reserve, or too many to release. A line under the forecast says how many more the earlier pace would take, but only once the uncollected bales don't cover it. So an owner may not see it until after they've released too many.

A feeding plan says what an owner has at home and what they feed, and gives a forecast at once, with the day that the next load is needed. **A plan is only as good as its figures.** The app can't see a miscount, spoiled hay, hay bought elsewhere or a change of feed that nobody entered, so count again from time to time.

**A load that was taken and not marked can be counted twice,** once at home and once in the barn. While a load that was due before the plan's count is waiting, the forecast warns of that and offers no release. The warning has limits:
- It goes by the day that was requested. It misses a load that was taken early and wasn't due before the count, and hay that left with no request. It also shows for a load that's only late.
- It ends once the load is marked or canceled, even if it's marked with the wrong day.
- The figures still count the load twice, and "Release some" still works. The order book and "Running low" use those figures with no warning.

**A recount can't be lower than the bales that are reserved and not collected.** If the stack is that short, the farmer first releases some of an owner's, and then enters the count.

**A pickup that's put right after a recount moves the count again,** since the book can't know what the recount allowed for. Barn and Pickups then ask the farm to count again. The warning has limits:
- It goes by days. It misses a load that left before the count on the same day, and is marked afterward. It also misses an earlier one that's marked with the recount's day or a later one.
- It shows even if the figure is right, as when a pickup is marked and undone after the recount, on the same day.
- It corrects nothing, and owners can still reserve all that the book shows as free.
- It's only about recounts, and not the opening count or bales that are added or taken out.
- It misses a load that was requested before the recount, and marked after it by an earlier build, which didn't keep the order of markings.

NOTES.md has the rules, and who may do what.

## Starting it
    ADMIN_EMAIL=you@example.com ADMIN_PASSWORD=choose-a-password stet run --watch

Open http://127.0.0.1:8081, sign in with those as the farmer, and open a season. Owners create their own accounts with a mailed code, which `stet run` prints. On the People screen, the farmer invites people and gives roles. Any farmer can demote or disable another.

    stet prove --thorough             # proves the claims
    stet test --thorough --scripts    # runs the tests, which need Node 22.15 or later, Python 3 and Chromium
    stet build && PROGRAM=tmp/main PORT=8090 URL=http://127.0.0.1:8090 slow/flood.py  # takes minutes
    stet accept                       # records the saved types, after they change

## What's proved, and what's only tested
The proofs are about what the server saves and works out. These are only tested, whichever rule they belong to:
- **The screens and the download.** This includes what a form sends, and the counts on the forecast's buttons.
- **That a valid request is accepted,** and saves what was asked for, unless that's listed below.
- **Dates:** today's date at the farm, the day that's saved with any change but a pickup, and most limits on dates.
- **Who has which role,** and signing people out. The rules below go by a person's role. It's proved that the rank which joining gives is an owner's, and that no two roles share a rank.

"The farm" is the farmer and any farmhands.

### The hay adds up
- An owner's collected and requested loads never exceed their reservation, and only bales not yet requested can be released.
- Uncollected reservations never add up to more than the book has in the barn. Two owners claiming the same bales at once is tested.

Those two limits are checked on every change, against saved totals. It's proved that the totals always match the loads, the reservations and the barn's log, and that the checks refuse just the counts that don't fit. These are proved too:
- "In the barn" is the season's stock less what's been collected, and "Reserved, not collected" is its reserved bales less the same. The figure for the free bales is only tested.
- When a recount is saved, "In the barn" becomes just the number entered, which covers all that's reserved and not collected. It's refused if the figure that it was sent to replace is out of date. A later pickup or undo still moves the figure, even if the pickup's day is before the recount.
- The server calls for another count just when the book has, since the latest recount, a pickup that's dated before its day or an undo of one that's dated on or before it. "Since" goes by ids. It's only tested that each marking gets one, and that they follow the order of events.
- A change that's logged as a recount alters no reservation, load, plan or name, nor the season's terms. That every recount is logged as one, with its count and reason, is only tested.
- Saving or removing a plan changes no reservation, load, name or barn count.

### Who may change what
These are proved of every change:
- Only its owner or the farmer changes a reservation's size, or saves or removes a plan.
- Only its owner or the farm changes a load, and only the farm says what was collected.
- Only the farmer changes the season, or adds, takes out or recounts stock.
- An owner can only add so many loads, and so many changes to their reservation, in a season. That the limit is 1,000 of each is only tested.

That only the farm sets someone else's name is checked on every change, and not proved. Who may have a plan is only tested, and so is refusing one from a stale screen or after the season.

### The book keeps its history
These are proved of every change:
- Nothing in an earlier season's book changes. Its download does use the names that people have today.
- No line of the barn's log or of a reservation's history is rewritten. Each records who made the change, and a plan records who saved it last.
- A load is never removed. A canceled one never changes, and says truly whether its owner canceled it.
- Marking a load collected records who did it. A pickup only leaves the bill with a record of its bales, its day, who had marked it and who undid it. That record is never changed or removed.
- Someone who has been in any season's order book keeps a name. Finding them in those books is only tested.

It's also proved that marking or recording a pickup saves the day and the bales that were sent. If none were, it saves the bales that the load showed, on the farm's day at that moment. That a single press sends no day is only tested, and so is the order of "Latest collected".

### Owners can't see each other's hay
These are proved:
- Only its owner or the farm can read a reservation, its history, its loads and undos, or a plan. None of those can be saved under the wrong owner.
- An owner who asks for another's hay, the order book, the pickups, the barn's count, its warning or a download is refused. The refusal is the same whatever is in the book.
- The lookup that puts email addresses beside hay and loads gives an owner none.

It's only tested that each refusal reaches the person who asked, and that no other reply gives an owner an address or a hint of someone else's hay.

### The forecasts' sums are right
It's proved that each forecast follows the rules in NOTES.md, from the figures that it's given. It's also proved that the search for a plan's pickups finds each of its owner's from a given day on just once, in every season's book, and nobody else's. Giving that search the count's day, and the forecast its answer, is only tested. So are finding an owner's other figures, the order book's totals and "Running low".

For both kinds, there's a forecast just when NOTES.md says. At its pace or by its plan, releasing the spare bales leaves no day unfed, reserving the shortfall is just enough, and the day that hay runs out is the first without a full day's hay.
- **By the loads,** the pace is proved too, and the day that hay runs out is neither in the past nor after the season. If the pace has slowed, the earlier one is given just when the uncollected bales won't cover it, with a count that's just enough. This assumes that the loads fit their reservation, and that none is dated after today.
- **By a plan,** the hay at home, the first past day that it ran out, today's rate and the day of the next load are proved too. The next load is never put later than the day that hay runs out, if the waiting loads fit the reservation. This assumes that uncollected bales are fetched in time. That working it out never fails is only tested.
- A plan's forecast is flagged just when one of its waiting loads was due before the count. That the page then warns, and offers no release, is only tested.

### The rest
Everything else is only tested. The tests compare generated runs of two seasons with a plain tally, and break each rule on purpose. They also try generated requests, stale screens, lost replies, crashes, people who have left and a flood of canceled loads.

The proofs trust Stet's sign-in, and its store, which makes one change at a time. They cover the changes that this build makes. If another build saved the data, the server checks when it first starts that the totals add up, and that reservations, loads and logs are under the right season and owner.

## Finding your way
- src/records.stet has the saved rows and their limits, src/state.stet the rules for every change, and src/access.stet who may do what. src/forecast.stet works out a forecast by the loads, and src/plan_forecast.stet one by a plan. The two _spec files and src/privacy.stet are only for proofs. Most other files in src/ export what the page calls.
- site/src/ is the page, which starts in app.stet.
- Each .tests file tests the file beside it, through the page too. test/ and slow/ have scripts that run the built server.

The page uses Stet's look, data table, dialogs, menus, toasts, avatars and icons. Stet has no part for charts here, so those are SVG. Loads, logs, people, plans and "Running low" are the look's lists and not data tables, since each is a line or two of words in a fixed order.

## Putting it online
Stet's pages are experimental, and `stet doc KNOWN.pages` lists their known bugs.

For a hosting service, run `stet release --verify --target x86_64-linux-gnu` and then `stet deploy docker`, which adds a Dockerfile and out/backup. Ship everything in out/, and give it these settings. `stet doc DEPLOY BACKUPS` has the rest.
- HOST=0.0.0.0 serves other machines, and PORT is 8080 by default. HOSTS lists the names that people call it by, separated by commas, such as notes.example.com or a router's nas.lan or nas.fritz.box. The server refuses any other, apart from an address or a local name such as localhost.
- STET_BEHIND_PROXY=https says that a proxy in front of it handles TLS. With no proxy, as on a local network, set it to `none`. Passwords and cookies then travel unencrypted.
- DATA is the folder that it saves in, which has to be on a disk that lasts. After the first start, set DATA_THERE=1, so that it won't start empty if that disk is missing. Back it up with `out/backup --from FOLDER --to NEW_FOLDER`, and never with cp.
- ADMIN_EMAIL and ADMIN_PASSWORD add the farmer. Use an address that's yours, since its mail can reset the password. If no farmer can sign in, a new address adds another.
- SMTP is the mail relay's HOST:PORT, and SMTP_LOGIN is user:password@HOST if it needs a login. MAIL_FROM is the sender's address, and SITE_URL is where a mail's links lead.
