# Notes

## Open questions
- **Is the day that a form suggests one that "someone entered"?** I took it that it is, since it's shown and can be changed. So "Different count or day…" and "Record a pickup" save the day in their field, even if the page was days behind when it filled that in. Leaving those fields empty would close the gap, but would mean typing a day each time.

## Rules that always hold
1. My collected and requested loads never add up to more than I've reserved.
2. I can only release bales that I haven't requested or collected.
3. Everyone's uncollected reservations never add up to more than the barn holds, even when two of us claim the same bales at once.
4. Only I or the farmer can change my reservation, and every change stays in its history.
5. Only I or the farm can request or cancel my loads.
6. Only the farm can mark a load collected, or take that back.
7. Only the farmer can open a season, change its terms, or add, take out or recount stock, and every change to the stock stays in the barn's log.
8. Once a new season is opened, nothing in an earlier one changes.
9. Other owners can't see my reservation, my loads, my undone pickups, my feeding plan or my email address. They only see how many bales are free.
10. A load is never removed. Once it's canceled it never changes, and it says truly whether I canceled it or the farm did.
11. Each line of my history, or of the barn's log, names whoever really made the change.
12. I can't fill the order book. Once I have 1,000 loads in a season, counting canceled ones, only the farm can add more. Once my history has 1,000 lines, only the farmer can change my reservation.
13. Only the farm can download any season's loads.
14. A collected load names whoever really marked it. Pickups that were marked before the book kept this name nobody.
15. A pickup only leaves the bill with a record, which names whoever really undid it, and is never changed or removed.
16. By my plan, releasing the spare bales never leaves a day unfed from today to the season's end, and reserving the shortfall is just enough.
17. Saving or removing a plan changes no reservation, load, barn count or download.
18. Only I or the farmer can change my plan, and it names whoever really saved it last.
19. Once a recount is saved, "In the barn" is just the number that the farmer entered.
20. A recount changes no reservation, load, plan or download.
21. The forecast offers no release while a load that was due before my plan's count is waiting.
22. A pickup has the day that someone entered, or else the farm's day on which it was saved.
23. My plan counts each of my pickups from its count's day on just once, whichever season it's in, and nobody else's.

"The farm" is the farmer and any farmhands.

| | Visitor | Owner | Farmhand | Farmer |
|-|-|-|-|-|
| See the season's end, the farm's notice and the free bales | no | yes | yes | yes |
| See a reservation, its loads, their undos, its plan and its forecast | no | their own | all | all |
| Reserve and release | no | their own | their own | all |
| Save and remove a feeding plan | no | their own | their own | all |
| Request and cancel loads | no | their own | all | all |
| Mark loads collected, undo that, download them, and see the barn's count and log | no | no | yes | yes |
| See other people's email addresses | no | no | yes | yes |
| Invite and disable owners | no | no | yes | yes |
| Open a season, change the count, give roles | no | no | no | yes |

## Other rules
### Seasons
- A season ends today at the earliest, and within 18 months. Its last day counts as part of it.
- Days are counted in the time zone of the device on which the farmer opened the season.
- After its last day, nobody can reserve or request. Loads can still be collected or canceled, bales can be released, and the farmer can move the end later.
- Moving the end earlier leaves waiting loads on their days, even those after the new end.
- The next season can be opened once this one has ended and no load is waiting. Opening can't be undone.
- The order book offers each earlier season's download, newest first, named by its last day. It has the same columns and order as this season's, with the names that owners have today. No screen shows an earlier season. If an earlier build let an owner's invitation be withdrawn, their rows have no name or address.
- Hay that's never collected stays reserved until the next season opens, and then lapses. That season starts from a fresh count.
- Spoiled hay is released before it's taken out. The farmer can only take out bales that nobody has reserved, so to take out more they first release some of an owner's, and that owner sees who did it.
- A season's stock is at most 1,000,000 bales, and a note or a notice at most 500 characters.

### Recounts
- A recount is of everything under the roof, including loads that are waiting. It's a whole number from 0 to 1,000,000, with an optional reason, and works after the season's last day too.
- It's refused if it's less than "Reserved, not collected", and says how many bales to release first. It's also refused if with the bales collected it's more than a season's stock may be.
- A later pickup or undo moves the count as usual. But the farm is warned, on Barn and on Pickups, once someone marks or records a pickup dated before the latest recount's day, or undoes one dated on or before it. The warning stays until the next recount or season. A season's opening count isn't a recount.
- Each recount adds one line to the barn's log, with the count, any reason, the day, who counted and the difference, even if that's 0.
- If "In the barn" has changed since the form was opened, the save is refused once, and the form shows the new figure. An open form that has seen it change and change back is stopped once too. Nothing else in the season makes it stale. The next season starts from a fresh count, so opening it counts as a change even if the figure is the same.

### Names
- People choose their own names. Two may have the same one, and a name can even be invisible.
- So the farm is shown the email address with each name on Pickups, in the order book's rows and at the head of an owner's screen. That includes whoever marked or undid a pickup, or saved a plan. The order book's search finds an address too.
- An owner is shown nobody else's address, and sees the farm's people by name alone.
- Long names and addresses wrap, on a phone too. Only one's own name in the top bar is cut short, so that "Winter Hay" stays on one line and the farm's links stay in view.

### Reservations
- Anyone with an email address may join, and reserve every free bale. The farmer can release their bales and disable their account, and their waiting loads are canceled one at a time. There's no limit on accounts.
- The app keeps no prices or payments.
- Released bales go to whoever reserves them first. There's no waiting list.
- An invitation can't be withdrawn once that person has been in any season's order book. Their account can be disabled, which leaves their hay reserved.

### Loads
- A pickup is requested for a day from today to the season's end. One that's overdue keeps its bales until it's collected or canceled.
- On a load that's shown as overdue, "Mark collected" opens "What was collected?" with no day, and one has to be entered. "Different count or day…" and "Record a pickup" start with today's.
- The farm can record a different count than was requested, if the reservation covers it, and any day in the last six months.
- A pickup may be dated before the season opened, so that paper records can be copied in. A mistyped month is accepted too, and skews that owner's pace until it's undone.
- The farm can record a load that nobody requested, for an owner who just turned up.
- Taking back a collection makes the load wait again, for the bales that were requested, or as many as the reservation still has.
- Anyone at the farm may undo any pickup, even their own, and then cancel the load. The record has who undid it and on what day, the pickup's bales and day, and who had marked it. It shows with its load on the owner's screen, whatever becomes of the load, and gives the names that people have today.
- The Pickups screen lists the 15 loads that were most recently marked or recorded, newest first, whatever their days. Those marked before the book kept that order come after them, latest day first. Each owner's screen and the download have them all, by day. Pickups also lists all of this season's undone pickups, latest undo first, with whose load each was.
- The download gives each owner's email address, to bill by.

### Feeding plans
- Anyone who has reserved this season may have one plan, even if they've released it all. The next season starts with none.
- A plan has a count's day, the bales at home that morning before any pickup or feeding, and the bales fed a week from that day. The day is in the last six months whenever the plan is saved, even if only a rate changes. An older plan still gives a forecast. The count is a whole number from 0 to 1,000,000, and a rate is from 0 to 999.9, to one decimal place.
- It may have up to 12 changes, in any order, each a new rate from a different day after the count's. One after the season's end counts only if the end moves past it.
- Moving the count's day to a change's day or past it is refused until that change is removed. The refusal says to enter its rate under "Bales fed a week" if that's what is fed now.
- A plan shows who last saved it, and on what day. Saving or removing it from a screen that's out of date is refused. Earlier versions aren't kept.
- Once the season has ended, a plan is still shown, but can't be saved or removed.

### Forecasts by a plan
- From the count's day, each day adds the owner's pickups dated that day in any season's book, and then feeds a seventh of that day's rate. Earlier pickups add nothing. Fractions are kept until the answer.
- A past day without a full day's hay leaves zero, never a debt. The forecast names the first such day, even if hay has come since, and asks for a new count.
- The bales at home are today's, after its pickups and before feeding, rounded down.
- With a plan there's a forecast until the season has ended, even with no loads or nothing reserved. It says that it goes by the plan, and sets the hay at home plus all uncollected bales against the feed from today through the last day.
- While a waiting load's day is before the count's, the forecast says that the load may already be at home, whatever its verdict and whoever is looking. Its sums still take the load to be in the barn. It offers no release, but still offers to reserve a shortfall.
- Its chart draws all the hay left to feed from today, and bends at each change.
- If the loads give a pace, slowed or not, the forecast says what it comes to. It never gives the earlier pace.
- The next load is needed by the first day, from today through the last, that the hay at home and the waiting loads don't fully feed. A waiting load counts from its day, or from today if it's overdue. The day is given even if nothing is left to request.
- The order book's rows and totals go by the plan's forecast. Such a row is marked "Plan", and gives today's rate.
- "Running low", on Pickups, has everyone whose next load is needed today or in the six days after, soonest first and then by address. Only a plan gives that day, so nobody without one is listed. It's empty once the season has ended.

### Forecasts by the loads
- Without a plan, the forecast goes by the loads, and invites whoever may make a plan to do so.
- An owner's pace is the bales that they had collected before their latest haul, over the days from their first load to that haul. The latest haul is left out, since it's still being eaten.
- Only this season's collected loads count toward a pace.
- Loads collected up to two days before the latest one belong to the same haul, since a big order may take a weekend to move.
- There's no forecast until the latest haul is at least a week after the first load, or once the season has ended.
- An owner can't have fed more than they've collected. So if they stay away for longer than their hay should have lasted, their pace slows to all that they've collected over the days until today. The day that they run out is therefore never in the past.
- Whenever the pace has slowed like that, the forecast also works out what the earlier pace needs from today through the last day, rounded up, less the owner's uncollected bales, waiting or not. If that's above zero, it says so, after "The pace has slowed". The verdict, its button and the order book still go by the slowed pace.

### Either forecast
- Bales to spare are rounded down, and bales short are rounded up.
- The order book's "Bales to spare" counts, for each owner, the smaller of their surplus and their bales left to request. The number of owners under it counts only those who add something. Each row keeps its own forecast.
- A chart's axis gives each date with its day, so a month's first is "Apr 1". One that would run into the date at either end is left out.
- The order book fits its columns to a tablet, so "By spring" stays in view at 800 pixels wide.
