# Notes

"The farm" is the farmer and any farmhands, and "I" am a horse owner.

## Rules that always hold
### The hay adds up
1. My collected and requested loads never add up to more than I've reserved, so I can only release bales that I haven't requested or collected.
2. Everyone's uncollected reservations never add up to more than the barn holds, even when two of us claim the same bales at once.
3. Once a recount is saved, "In the barn" is just the number that the farmer entered.
4. A recount changes only the barn's count, and saving or removing a plan changes only that plan. Neither changes a reservation, a load or a download.

### Who may do what
5. Nobody can see or do more than the table below allows. So other owners can't see my hay or my email address, but only how many bales are free.
6. I can't fill the order book. Once I have 1,000 loads in a season, counting canceled ones, only the farm can add more. Once my history has 1,000 lines, only the farmer can change my reservation.

| | Visitor | Owner | Farmhand | Farmer |
|-|-|-|-|-|
| See the season's end, the farm's notice and the free bales | no | yes | yes | yes |
| See a reservation, its loads, their undos, its plan and its forecast | no | their own | all | all |
| Reserve and release | no | their own | their own | all |
| Save and remove a feeding plan | no | their own | their own | all |
| Request and cancel loads | no | their own | all | all |
| Mark loads collected, undo that, download any season's, and see the barn's count and log | no | no | yes | yes |
| See other people's email addresses | no | no | yes | yes |
| Invite and disable owners | no | no | yes | yes |
| Open a season or change its terms, add, take out or recount stock, and give roles | no | no | no | yes |

### The book keeps its history
7. Once a new season is opened, nothing in an earlier one changes.
8. Every change to my reservation stays in its history, and every change to the stock stays in the barn's log.
9. A load is never removed, and once it's canceled it never changes. A pickup only leaves the bill with a record, which is never changed or removed.
10. The book names whoever really made a line of my history or of the barn's log, marked a pickup, undid one, or last saved my plan. It says truly whether I canceled a load or the farm did. Pickups that were marked before the book kept this name nobody.
11. A pickup has the day that someone entered, or else the farm's day on which it was saved. A day that's shown in a field counts as entered.

### A plan's forecast can be followed
12. My plan counts each of my pickups from its count's day on just once, whichever season it's in, and nobody else's.
13. By my plan, releasing the spare bales never leaves a day unfed from today to the season's end, and reserving the shortfall is just enough.
14. The forecast offers no release while a load that was due before my plan's count is waiting.

## Other rules
### Seasons
- A season ends today at the earliest, and within 18 months. Its last day counts as part of it.
- Days are counted in the time zone of the device on which the farmer opened the season.
- After its last day, nobody can reserve, request, or save or remove a plan. There's no forecast, so the order book has no totals and nobody is running low. Plans are still shown, loads can be collected or canceled, bales can be released or recounted, and the farmer can move the end later.
- Moving the end earlier leaves waiting loads on their days, even those after the new end.
- The next season can be opened once this one has ended and no load is waiting. Opening can't be undone. Hay that was never collected then lapses, and the new season starts from a fresh count, with no plans.
- No screen shows an earlier season. The order book offers each one's download, newest first, named by its last day. If an earlier build let an owner's invitation be withdrawn, their rows have no name or address.
- A season's stock is at most 1,000,000 bales, and a note or a notice at most 500 characters.

### The barn's count
- The farmer can only take out bales that nobody has reserved. To take out more, as when hay has spoiled, they first release some of an owner's, and that owner sees who did it.
- A recount is of everything under the roof, including loads that are waiting. It's a whole number from 0 to 1,000,000, with an optional reason.
- A recount that's too low is refused with the number of bales to release first. One is also refused if with the bales collected it's more than a season's stock may be.
- Each recount adds one line to the barn's log, with the count, any reason, the day, who counted and the difference, even if that's 0.
- If "In the barn" has changed since the recount's form was opened, the save is refused once, and the form shows the new figure. An open form that has seen it change and change back is stopped once too. Nothing else makes it stale but the opening of the next season, even with the same figure.
- The warning about a recount stays until the next recount or season.

### Names
- People choose their own names. Two may have the same one, and a name can even be invisible.
- So the farm is shown the email address with each name on Pickups, in the order book's rows, at the head of an owner's screen and in the download. That includes whoever marked or undid a pickup, or saved a plan. The order book's search finds an address too.
- Long names and addresses wrap, on a phone too. Only one's own name in the top bar is cut short, so that "Winter Hay" stays on one line and the farm's links stay in view.

### Reservations
- Anyone with an email address may join, and reserve every free bale. The farmer can release their bales and disable their account, and their waiting loads are canceled one at a time. There's no limit on accounts.
- Released bales go to whoever reserves them first. There's no waiting list.
- An invitation can't be withdrawn once that person has been in any season's order book. Their account can be disabled, which leaves their hay reserved.

### Loads
- A pickup is requested for a day from today to the season's end. One that's overdue keeps its bales until it's collected or canceled.
- On a load that's shown as overdue, "Mark collected" opens "What was collected?" with no day, and one has to be entered. "Different count or day…" and "Record a pickup" start with the day that the page takes for today.
- The farm can record a different count than was requested, if the reservation covers it, or a load that nobody requested.
- A pickup may have any day in the last six months, even before the season opened, so that paper records can be copied in. A mistyped month is accepted too, and skews that owner's pace until it's undone.
- Undoing a pickup makes the load wait again, for the bales that were requested, or as many as the reservation still has.
- Anyone at the farm may undo any pickup, even their own, and then cancel the load. The record of the undo has its day too. It shows with its load on the owner's screen, whatever becomes of the load, and gives the names that people have today.
- The Pickups screen lists the 15 loads that were most recently marked or recorded, newest first, whatever their days. Those marked before the book kept that order come after them, latest day first. Each owner's screen and each season's download have them all, by day.
- Pickups also lists all of this season's undone pickups, latest undo first, with whose load each was.

### Feeding plans
- Anyone who has reserved this season may have one plan, even if they've released it all.
- A plan has a count's day, the bales at home that morning before any pickup or feeding, and the bales fed a week from that day. The count is a whole number from 0 to 1,000,000, and a rate is from 0 to 999.9, to one decimal place.
- The count's day has to be in the last six months whenever the plan is saved, even if only a rate changes. A plan that has grown older than that gives a forecast, and can be removed.
- It may have up to 12 changes, in any order, each a new rate from a different day after the count's. One after the season's end counts only if the end moves past it.
- Moving the count's day to a change's day or past it is refused until that change is removed. The refusal says to enter its rate under "Bales fed a week" if that's what is fed now.
- A plan shows who last saved it, and on what day. Saving or removing it from a screen that's out of date is refused. Earlier versions aren't kept.

### Forecasts by a plan
- From the count's day, each day adds the owner's pickups dated that day, and then feeds a seventh of that day's rate. Earlier pickups add nothing. Fractions are kept until the answer.
- A past day without a full day's hay leaves zero, never a debt. The forecast names the first such day, even if hay has come since, and asks for a new count.
- The bales at home are today's, after its pickups and before feeding, rounded down.
- With a plan there's a forecast even with no loads or nothing reserved. It says that it goes by the plan, and sets the hay at home plus all uncollected bales against the feed from today through the last day.
- The warning about a waiting load shows whatever the verdict is, and whoever is looking. The forecast then still offers to reserve a shortfall.
- Its chart draws all the hay left to feed from today, and bends at each change.
- If the loads give a pace, slowed or not, the forecast says what it comes to. It never gives the earlier pace.
- The next load is needed by the first day, from today through the last, that the hay at home and the waiting loads don't fully feed. A waiting load counts from its day, or from today if it's overdue. The day is given even if nothing is left to request.
- The order book's rows and totals go by the plan's forecast. Such a row is marked "Plan", and gives today's rate.
- "Running low", on Pickups, has everyone whose next load is needed today or in the six days after, soonest first and then by address. Only a plan gives that day, so nobody without one is listed.

### Forecasts by the loads
- This forecast invites whoever may make a plan to do so.
- An owner's pace is the bales that they had collected this season before their latest haul, over the days from their first load to that haul. The latest haul is left out, since it's still being eaten.
- Loads collected up to two days before the latest one belong to the same haul, since a big order may take a weekend to move.
- There's no forecast until the latest haul is at least a week after the first load.
- An owner can't have fed more than they've collected. So if they stay away for longer than their hay should have lasted, their pace slows to all that they've collected over the days until today. The verdict, its button and the order book go by that pace.
- Whenever the pace has slowed like that, the forecast also works out what the earlier pace needs from today through the last day, rounded up, less the owner's uncollected bales, waiting or not. If that's above zero, it says so, after "The pace has slowed".

### Either forecast
- Bales to spare are rounded down, and bales short are rounded up.
- The order book's "Bales to spare" counts, for each owner, the smaller of their surplus and their bales left to request. The number of owners under it counts only those who add something. A row shows its owner's whole surplus.
- A chart's axis gives each date with its day, so a month's first is "Apr 1". One that would run into the date at either end is left out.
- The order book fits its columns to a tablet, so "By spring" stays in view at 800 pixels wide.
