# Reviews

The three bugs below have since been fixed. The first review's question 2 and the second's question 1 are now met by warnings, whose limits README.md gives. The owner has chosen to leave the other questions as built.

## 2027-01-08, at 11deb2d
I found one bug, in a rare case, and no way to break SPEC.md's limits on reservations or the barn.

Unless a case says otherwise, today is March 1, 2027, and the season ends on April 30. "The ticket's barn" has 880 bales, with 110 reserved and not collected, including Bo's waiting load of 20.

### Bug: a plan leaves out pickups that are in the previous season's book
- **Input.** A season ends on March 1, and Ann collected 60 bales in it on February 25. On March 2 the farmer opens the next, to April 30, and Ann reserves 20. Her plan went with the old season, so she enters it again: 10 at home on February 20, and 7 a week.
- **Right answer.** She has 60 at home, needs no other load, and has 20 to spare. NOTES.md says "From the count's day, each day adds the pickups dated that day", and takes any count from the last six months. The day before, the same plan showed 61 at home.
- **What it did.** It saved the plan, and said "Runs out on Mar 22", "0 bales at home today" and "Next load needed by Mar 2", with a button to "Reserve 40 bales". The order book had her 40 short, and she was on "Running low". Nothing said that a pickup was left out, or asked her to count again.

### For the owner to decide
I saw each of these. They follow NOTES.md, but could hurt someone. The worst come first.

1. **Should the forecast warn before it offers to release hay that the earlier pace needs?** Ann reserved all of a barn's 200 bales, and collected 28 on January 4 and 28 on January 18. She's told "83 bales to spare" and offered "Release 83 bales", with no word that her pace has slowed. At her earlier 14 a week, only 22 are spare. Once she has released them, she's told that it "would take another 61 bales". Bo then reserved the 83, and she couldn't get any back.
2. **Should a pickup or an undo change the barn's count if a recount has already allowed for it?** In the ticket's barn, Hal marks Bo's load by mistake, and the farmer recounts the 880 that are still there. Hal undoes it, and the book has 900. Bo could then reserve up to all 900, which is 20 more than there are. The other way round, the farmer counts 860 after a load has left unmarked. Hal marks it with its true day, February 27, and the book has 840. Neither gives a warning. The ticket's case 2 asks for this sum, though only for a load that leaves after the count.
3. **Should owners be able to reserve hay that a refused recount found missing?** This belongs with the open question in NOTES.md. In the ticket's barn, a count of 100 is refused, and the book goes on offering 770 free. Ann reserved them all, so 880 were promised from a stack of 100.
4. **Should the farm be able to clear a stranger's loads at once?** One new account reserved 1,000 bales and requested 1,000 loads of one bale. Disabling it frees nothing, and no bale can be released until its load is canceled, one at a time. With five such accounts, Pickups took 11 seconds to draw. The server still answered in under a second with 30.
5. **Should an overdue load keep its owner off "Running low"?** Ann has 2 at home on March 1, feeds 7 a week, and never collects the 20 that she requested for March 2. On March 11 she sees "0 bales at home today" above "Next load needed by Mar 31", and Pickups says "No feeding plan needs another load within a week". She is asked to count again, and her load does show as overdue.
6. **Should a pickup that's dated before the season opened be questioned?** An owner with 150 reserved collects 28 on February 8 and 28 on February 22, and is 14 short. With the first mistyped as January 8, they're offered "Release 79 bales".

### Tried, with no fault found
- **On the built server.** A visitor and an owner asking for the farm's screens, the downloads and another's hay. Joining with an address that's taken or invited. Formulas, line breaks and control characters in the download. Eight callers at once making 1,200 recounts, reservations, releases, requests, pickups, undos and cancellations, after which the barn, its log and the download agreed, before and after a kill.
- **Its data.** A second server on the same folder waits, a journal that's cut short is refused, and a linked folder opens. With 500 owners, 25,000 loads and the longest plans, the order book, Pickups and the download each took under 0.2 seconds.
- **In Chromium.** A double click on "Mark collected", and a double click or Enter on a stale recount. Numbers such as "1.000" and "2,5", in an English browser and a German one. The Barn, the order book and a plan's chart at 800 pixels wide, and an owner's screen and Pickups at 360.
- **In scenes.** A stale recount after a refused field, an outage, a restart, a reload and Cancel. Oddly written counts and rates. A plan that's saved or removed while someone else edits it. Pickups left open for three days.

## 2027-01-08, a second review, at 1d8cda2
This looked where the review above didn't. I found two more bugs, both in rare cases, and no way to break SPEC.md's limits. The code hasn't changed, so all that's above still stands.

Unless a case says otherwise, today is March 1, 2027, and the season ends on April 30. Ann has reserved 100, and has a load of 20 waiting for March 4. Hal is a farmhand.

### Bug 1: "Mark collected" saves an earlier day if the page hasn't caught up
- **Input.** The farmer opens Pickups on March 1, and leaves the tab in the background. On March 3 Ann saves a plan, with 2 at home that day and 7 a week. She comes on March 4. The farmer brings the tab back with no signal, and presses "Mark collected". The signal returns three seconds later.
- **Right answer.** The pickup is dated March 4, or the press is refused. The button asks for no day, so it can only mean today. Ann then has 21 at home and 43 to spare, and needs a load by March 25, which is what she's told if the signal is good.
- **What it did.** It saved the pickup as March 1, with no question. That's before Ann's count, so her plan lost the 20 bales: "1 bale at home today", "Next load needed by Mar 5" and "23 bales to spare". The only signs for the farmer were the old date in the heading, and afterward on the row.
- **On the built server too.** In Chromium, Hal's tab was offline across the farm's midnight. He pressed the button on January 9, and the download that the farm bills from had January 8. That tab did say that it "couldn't be brought up to date", but the press was still saved.

### Bug 2: "Latest collected" can leave out the load that was collected last
- **Input.** Ann requests a load for today. Hal then records 15 pickups for Bo, all today, and last of all marks Ann's load collected.
- **Right answer.** Her load heads "Latest collected", with its "Undo". NOTES.md says that Pickups "lists the latest 15 collected loads".
- **What it did.** It listed Bo's 15, and her load was nowhere on Pickups. Nothing is lost, but to undo a wrong press Hal has to know whose load it was, and open their screen.

### For the owner to decide
I saw each of these. They follow NOTES.md, but could hurt someone. The worst come first.

1. **Should a plan question a load that was due before its count, and is still waiting?** Ann takes her load on March 4, and nobody marks it. On March 5 she counts those 20 at home, and feeds 7 a week. They're counted twice, so she's offered "Release 63 bales" where 43 are spare. Pressing "Mark collected" that day doesn't mend it. She then has "40 bales at home today" and "Next load needed by Apr 14", though her hay runs out on March 25. Marking it with its true day gives the right figures.
2. **Should one small first load be enough to offer a release?** An owner with 150 reserved takes 2 bales to try on February 1, and a first real load of 28 on March 1. They're told "143 bales to spare", at 0.5 a week, and offered "Release 120 bales", which is all that they have left. It says the same two weeks later. If they feed 14 a week, they need 94 of those. The pace hasn't slowed, so no warning can show.
3. **Should Pickups say when an owner cancels a load that's due?** On March 4, Ann cancels her load and releases her 100, and Bo reserves every free bale. The load leaves Pickups with no word. If she had already driven off with it, nothing reminds the farm to bill her, and "Record a pickup" is refused until the farmer has moved 20 from Bo's reservation to hers.
4. **Should a date that's a year away give its year?** In a season from January 8, 2027 to July 1, 2028, the order book had two owners running out on "Jan 28", a year apart. A plan's change for January 13, 2028 read "From Jan 13", under "From Jan 8" of 2027, so a mistyped year can't be seen there.
5. **Should "Not sure how many?" take half bales?** A plan takes 3.5 a week. Here, 3.5 gives no estimate, and is then wiped with "This isn't valid.", which doesn't say that it wants a whole number.

### Tried, with no fault found
- **Accounts.** A farmhand inviting a farmer's, a farmhand's or a taken address again, or withdrawing a farmer's invitation. A disabled person's link. Two farmers demoting each other at once, 40 times. A restart with ADMIN_EMAIL set to a demoted farmer, an owner, someone who's invited and a new address.
- **Mail, through a relay.** Refused and deferred addresses among good ones, and a kill while the relay hung. The good mail arrived, and the link that was sent after the kill worked. The farm isn't told when an invitation is refused.
- **Upgrades.** Data from the builds at 52a367e and 88661bf kept its loads, history, plan and count, with an old page left open. Both old builds then refused the newer data, and left it whole.
- **In Chromium.** A double tap on a phone, and Enter twice, on "Mark collected". A farmhand who's demoted with Pickups open, and signing out in another tab. Viewers 25 hours apart, and in five other languages. Sorting and searching the order book, with accents, Arabic and markup in names. The server knows all 418 of Chromium's time zones.
- **In scenes.** Pressing again after every reply was lost, for adding bales, recording a pickup and reserving. A load that's canceled or collected while its form is open. A session that ends with a request half typed.
- **Size.** With 50,000 waiting loads that had the longest notes, the server answered Pickups in 1.3 seconds, though with 160 MB, and the download still worked.

I couldn't try README.md's backup, since `stet deploy docker` doesn't run with this copy of Stet.
