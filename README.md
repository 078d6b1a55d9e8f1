# Winter Hay by the Load

A hay seller's order book, written in Stet.

- **Horse owners** reserve a winter's bales and request them a load at a time. From their feeding plan, or else their pace so far, they see the day that they'll run out or the bales that they'll have left, and can reserve more or release a surplus.
- **The farmer** opens the season, keeps the barn's count or recounts it, and sees who will run short and who needs a load soon. They and their **farmhands** mark loads collected, and can download any season's to bill from.

Without a plan, a forecast only knows when hay left the barn, so it takes filling a loft for feeding. If an owner stays away, the loads can't tell whether they fed less or bought elsewhere. The forecast and its button take it that they fed less, so they may offer too few bales to reserve, or too many to release. A line under the forecast then says how many more the earlier pace would take.

A feeding plan says what an owner has at home and what they feed, and gives a forecast at once, with the day that the next load is needed. **A plan is only as good as its figures.** The app can't see a miscount, spoiled hay, hay bought elsewhere or a change of feed that nobody entered, so count again from time to time.

**A recount can't be lower than the bales that are reserved and not collected.** If the stack is that short, the farmer first releases some of an owner's, and then enters the count.

NOTES.md has the rules, and who may do what.

## Starting it
    ADMIN_EMAIL=you@example.com ADMIN_PASSWORD=choose-a-password stet run --watch

Open http://127.0.0.1:8081, sign in with those as the farmer, and open a season. Owners create their own accounts with a mailed code, which `stet run` prints. On the People screen, the farmer invites people and gives roles. Any farmer can demote or disable another.

    stet prove --thorough             # proves the claims
    stet test --thorough --scripts    # runs the tests, which need Node 22.15 or later, Python 3 and Chromium
    stet build && PROGRAM=tmp/main PORT=8090 URL=http://127.0.0.1:8090 slow/flood.py  # takes minutes
    stet accept                       # records the saved types, after they change

## What's proved, and what's only tested
| Rule | How it's held |
|-|-|
| An owner's collected and requested loads never exceed their reservation, and only bales not yet requested can be released | The limit is part of a reservation's type, so it's checked on every change. It's proved that every mutation keeps a reservation's totals equal to its loads, which the rules count for themselves, and that the functions which decide refuse just the counts that don't fit |
| Uncollected reservations never add up to more than the barn holds | Likewise, the limit is checked on every change. It's proved that every mutation keeps the season's totals equal to its reservations and the barn's log, and that the functions which decide refuse just the counts that don't fit. Stet's store makes one change at a time, and races for the same bales are tested |
| The Barn screen is sent the right figures | It's proved that "In the barn" and "Reserved, not collected" are the season's stock and its reserved bales, each less all that this season's reservations have collected, and that the second is never more than the first. That proof stops at the saved totals, which the two rows above cover. The log that's shown is only tested |
| Once a recount is saved, "In the barn" is just the number that was entered | Proved, by the same sum as the row above. So is that it only replaces the figure that its caller says they saw, and that it still covers all that's reserved and not collected. That a valid count is saved, the count and the reason in its line of the log, and what the form shows and sends are only tested |
| A recount changes no reservation, load, plan or download | It's proved for every mutation that one which logs a recount changes no reservation, load, plan or name, nor the season's terms. That a recount logs itself as one, and that the download is then the same, are only tested |
| Only its owner or the farmer changes a reservation's size. Only its owner or the farm changes a load. Only the farm says what was collected. Only the farmer changes the season or the stock | Proved for every mutation |
| Nothing in an earlier season changes. No line of a log or a history is rewritten, and each names whoever made the change | Proved for every mutation. A line's date is only tested |
| A load is never removed. A canceled one never changes, and says truly whether its owner canceled it | Proved for every mutation |
| A load that's marked collected saves who marked it. A pickup only leaves the bill with a record of its bales, its day, who had marked it and who undid it, and that record is never changed or removed | Proved for every mutation. The undo's own date, and that the screens show the records with the right names and in order, are only tested |
| Someone who has been in any season's order book keeps a name | Proved for every mutation. Finding them in those books is only tested |
| An owner can't add more than 1,000 loads, or 1,000 lines of history, in a season | The limit is proved for every mutation. That it's 1,000, and that the farm's screens still open after a flood of canceled loads, is only tested |
| Only its owner or the farmer saves or removes a plan, which names whoever saved it last. Doing so changes no reservation, load, name or barn count | Proved for every mutation. That the download is then the same is only tested. So are the day that a plan was saved, its limits on dates, who may have one, and that a stale screen or an ended season is refused |
| Only the farm sets someone else's name | Checked on every change, and not proved |
| Owners can't see each other's hay or plans | It's proved that an owner who asks for another's statement, which has their plan, or for the order book, the pickups, the barn's count or what goes in any season's download is refused by the function that reads it, in the same way whatever is saved. Queries can only open those rows through one function, which is proved to refuse all but their owner and the farm, and no mutation can file a row under another owner. That each of those refusals is passed on, and that an owner's own statement and the replies to mutations give no hint, is only tested |
| An owner is shown nobody else's address | It's proved that the one function which gives addresses to statements, the order book, the pickups and the download gives an owner none. That no reply gets one another way is only tested |
| A forecast by the loads is right | For any collected loads, in any order, it's proved that there's a forecast just when NOTES.md says, with the pace that it describes. Releasing the spare bales, or reserving the shortfall, leaves just enough at that pace. The day that hay runs out is the first without a full day's hay, and is neither in the past nor after the season. If the pace has slowed, the earlier one is given just when the uncollected bales won't cover it, with a count that's just enough. This takes it that the loads fit their reservation and none is dated after today. Finding an owner's loads, and today's date at the farm, are only tested |
| A forecast by a plan is right | For any plan, pickups and waiting loads, in any order, it's proved that the hay at home, the first past day that it ran out, today's rate and the day of the next load are as NOTES.md says, and that there's a forecast just until the season has ended. Releasing the spare bales leaves no day unfed from today through the last, and reserving the shortfall is just enough. The day that hay runs out is the first without a full day's hay, and the next load is never needed later than that, if the waiting loads fit the reservation. This takes it that the uncollected bales are fetched in time. That working it out never fails is only tested, and so are finding an owner's plan, loads and uncollected bales, the chart, the order book's totals and who is running low |

Everything else is only tested, including the other limits on dates, signing people out, the download, and all that the screens show. So is that a valid request is accepted, and saves the count that was asked for: generated runs of two seasons are compared with a plain tally. The tests also break each rule on purpose, and try generated requests, stale screens, lost replies, crashes and people who have left.

It's also proved that an account with the rank that joining gives is an owner's, and that no two roles share a rank. The proofs take Stet's store and its sign-in on trust, and are about this build's changes. Of rows that another build saved, the totals and the filing are checked when the server first starts.

## Finding your way
- src/records.stet has the saved rows and their limits, src/state.stet the rules for every change, and src/access.stet who may do what. src/forecast.stet works out a forecast by the loads, and src/plan_forecast.stet one by a plan. The two _spec files and src/privacy.stet are only for proofs. Most other files in src/ export what the page calls.
- site/src/ is the page, which starts in app.stet.
- Each .tests file tests the file beside it, through the page too. test/ and slow/ have scripts that run the built server.

The page uses Stet's look, data table, dialogs, menus, toasts, avatars and icons. Stet has no part for charts here, so those are SVG. Loads, logs, people, plans and "Running low" are the look's lists and not data tables, since each is a line or two of words in a fixed order.

## Putting it online
Stet's pages are experimental, and `stet doc KNOWN.pages` lists their known bugs.

For a hosting service, run `stet release --verify --target x86_64-linux-gnu` and then `stet deploy docker`, which adds a Dockerfile and out/backup. Ship everything in out/, and give it these settings. `stet doc DEPLOY BACKUPS` has the rest.
- HOST=0.0.0.0 serves other machines, and PORT is 8080 by default. HOSTS lists the names that people call it by, separated by commas, such as notes.example.com or a router's nas.lan or nas.fritz.box. The server refuses any other, apart from an address or a local name such as localhost.
- STET_BEHIND_PROXY=https says that a proxy in front of it handles TLS. With no proxy, as on a local network, set it to `none`. Passwords and cookies then travel unencrypted.
- DATA is the folder that it saves in, which has to be on a disk that lasts. After the first start, set DATA_THERE=1, so that it won't start empty if that disk is missing. Back it up with `out/backup --from FOLDER --to NEW_FOLDER`, and never with cp.
- ADMIN_EMAIL and ADMIN_PASSWORD add the farmer. Use an address that's yours, since its mail can reset the password. If no farmer can sign in, a new address adds another.
- SMTP is the mail relay's HOST:PORT, and SMTP_LOGIN is user:password@HOST if it needs a login. MAIL_FROM is the sender's address, and SITE_URL is where a mail's links lead.
