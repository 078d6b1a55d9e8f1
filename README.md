# Winter Hay by the Load

A hay seller's order book, written in Stet.

- **Horse owners** reserve a winter's bales and request them a load at a time. From their pace so far, they see the day that they'll run out or the bales that they'll have left, and can reserve more or release a surplus.
- **The farmer** opens the season, keeps the barn's count, and sees who will run short. They and their **farmhands** mark loads collected, and can download those to bill from.

NOTES.md has the rules, who may do what, and the questions that the brief leaves open.

## Starting it
    ADMIN_EMAIL=you@example.com ADMIN_PASSWORD=choose-a-password stet run --watch

Open http://127.0.0.1:8081, sign in with those as the farmer, and open a season. Owners create their own accounts with a mailed code, which `stet run` prints. On the People screen, the farmer invites people and gives roles. Any farmer can demote or disable another.

    stet prove --thorough             # proves the claims
    stet test --thorough --scripts    # runs the tests, which need Node 22.15 or later, and Python 3
    stet accept                       # records the saved types, after they change

## What's proved, and what's only tested
| Rule | How it's held |
|-|-|
| An owner's collected and requested loads never exceed their reservation, and only bales not yet requested can be released | The limit is part of a reservation's type, so it's checked on every change. It's proved that every mutation keeps a reservation's totals equal to its loads, and that the functions which decide refuse just the counts that don't fit. Which loads count as requested or collected is only tested |
| Uncollected reservations never add up to more than the barn holds | Likewise, the limit is checked on every change. It's proved that the season's totals equal its reservations and the barn's log, and that the functions which decide refuse just the counts that don't fit. Stet's store makes one change at a time, and races for the same bales are tested |
| Only its owner or the farmer changes a reservation's size. Only its owner or the farm changes a load. Only the farm says what was collected. Only the farmer changes the season or the stock | Proved for every mutation |
| Nothing in an earlier season changes, and no line of a log or a history is rewritten | Proved for every mutation |
| Owners can't see each other's hay | Queries can only open those rows through one function, which is proved to refuse all but their owner and the farm. That it's given the real caller and role, and that no reply hints at the rows, is tested |
| A forecast is right | It's proved that, at a given pace, the bales worked out as needed last the given days, and that any fewer don't. Finding the pace, counting the days and giving the verdict are only tested, against answers worked by hand and against feeding day by day |

Everything else is only tested, including the dates that are allowed, the download, and all that the screens show. The tests also try stale screens, lost replies and crashes. The proofs take Stet's store on trust.

## Finding your way
- src/records.stet has the saved rows and their limits, src/state.stet the rules for every change, and src/access.stet who may do what. src/forecast.stet works out a forecast. Most other files in src/ export what the page calls.
- site/src/ is the page, which starts in app.stet.
- Each .tests file tests the file beside it, through the page too. test/ has scripts that run the built server.

The page uses Stet's look, data table, dialogs, menus, toasts, avatars and icons. Stet has no part for charts here, so those are SVG. Loads, logs and people are the look's lists and not data tables, since each is a line or two of words in a fixed order.

## Putting it online
Stet's pages are experimental, and `stet doc KNOWN.pages` lists their known bugs.

For a hosting service, run `stet release --verify --target x86_64-linux-gnu` and then `stet deploy docker`, which adds a Dockerfile and out/backup. Ship everything in out/, and give it these settings. `stet doc DEPLOY BACKUPS` has the rest.
- HOST=0.0.0.0 serves other machines, and PORT is 8080 by default. HOSTS lists the names that people call it by, separated by commas, such as notes.example.com or a router's nas.lan or nas.fritz.box. The server refuses any other, apart from an address or a local name such as localhost.
- STET_BEHIND_PROXY=https says that a proxy in front of it handles TLS. With no proxy, as on a local network, set it to `none`. Passwords and cookies then travel unencrypted.
- DATA is the folder that it saves in, which has to be on a disk that lasts. After the first start, set DATA_THERE=1, so that it won't start empty if that disk is missing. Back it up with `out/backup --from FOLDER --to NEW_FOLDER`, and never with cp.
- ADMIN_EMAIL and ADMIN_PASSWORD add the farmer. Use an address that's yours, since its mail can reset the password. If no farmer can sign in, a new address adds another.
- SMTP is the mail relay's HOST:PORT, and SMTP_LOGIN is user:password@HOST if it needs a login. MAIL_FROM is the sender's address, and SITE_URL is where a mail's links lead.
