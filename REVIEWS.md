# Reviews

## 2027-01-08, at 11deb2d
I found one bug, in a rare case, and no way to break SPEC.md's limits on reservations or the barn.

Unless a case says otherwise, today is March 1, 2027, and the season ends on April 30. "The ticket's barn" has 880 bales, with 110 reserved and not collected, including Bo's waiting load of 20.

### Bug: a plan leaves out pickups that are in the previous season's book
- **Input.** A season ends on March 1, and Ann collected 60 bales in it on February 25. On March 2 the farmer opens the next, to April 30, and Ann reserves 20. Her plan went with the old season, so she enters it again: 10 at home on February 20, and 7 a week.
- **Right answer.** She has 60 at home, needs no other load, and has 20 to spare. NOTES.md says "From the count's day, each day adds the pickups dated that day", and takes any count from the last six months. The day before, the same plan showed 61 at home.
- **What it did.** It saved the plan, and said "Runs out on Mar 22", "0 bales at home today" and "Next load needed by Mar 2", with a button to "Reserve 40 bales". The order book had her 40 short, and she was on "Running low". Nothing said that a pickup was left out, or asked her to count again.

### For the owner to decide
I saw each of these. They follow NOTES.md, but could hurt someone. The worst come first.

1. **Should the forecast warn before it offers to release hay that the earlier pace needs?** Ann reserved all of a barn's 200 bales, and collected 28 on January 4 and 28 on January 18. She's told "83 bales to spare" and offered "Release 83 bales", with no word that her pace has slowed. At her earlier 14 a week, only 22 are spare. Once she has released them, she's told that it "would take another 61 bales". Bo then reserved the 83, and she couldn't get any back.
2. **Should a pickup or an undo change the barn's count if a recount has already allowed for it?** In the ticket's barn, Hal marks Bo's load by mistake, and the farmer recounts the 880 that are still there. Hal undoes it, and the book has 900. Bo could then reserve up to all 900, which is 20 more than there are. The other way round, the farmer counts 860 after a load has left unmarked. Hal marks it with its true day, February 27, and the book has 840. Neither gives a warning. The ticket's case 2 asks for this sum, though only for a load that leaves after the count.
3. **Should owners be able to reserve hay that a refused recount found missing?** This belongs with the open question in NOTES.md. In the ticket's barn, a count of 100 is refused, and the book goes on offering 770 free. Ann reserved them all, so 880 were promised from a stack of 100.
4. **Should the farm be able to clear a stranger's loads at once?** One new account reserved 1,000 bales and requested 1,000 loads of one bale. Disabling it frees nothing, and no bale can be released until its load is canceled, one at a time. With five such accounts, Pickups took 11 seconds to draw. The server still answered in under a second with 30.
5. **Should an overdue load keep its owner off "Running low"?** Ann has 2 at home on March 1, feeds 7 a week, and never collects the 20 that she requested for March 2. On March 11 she sees "0 bales at home today" above "Next load needed by Mar 31", and Pickups says "No feeding plan needs another load within a week". She is asked to count again, and her load does show as overdue.
6. **Should a pickup that's dated before the season opened be questioned?** An owner with 150 reserved collects 28 on February 8 and 28 on February 22, and is 14 short. With the first mistyped as January 8, they're offered "Release 79 bales".

### Tried, with no fault found
- **On the built server.** A visitor and an owner asking for the farm's screens, the downloads and another's hay. Joining with an address that's taken or invited. Formulas, line breaks and control characters in the download. Eight callers at once making 1,200 recounts, reservations, releases, requests, pickups, undos and cancellations, after which the barn, its log and the download agreed, before and after a kill.
- **Its data.** A second server on the same folder waits, a journal that's cut short is refused, and a linked folder opens. With 500 owners, 25,000 loads and the longest plans, the order book, Pickups and the download each took under 0.2 seconds.
- **In Chromium.** A double click on "Mark collected", and a double click or Enter on a stale recount. Numbers such as "1.000" and "2,5", in an English browser and a German one. The Barn, the order book and a plan's chart at 800 pixels wide, and an owner's screen and Pickups at 360.
- **In scenes.** A stale recount after a refused field, an outage, a restart, a reload and Cancel. Oddly written counts and rates. A plan that's saved or removed while someone else edits it. Pickups left open for three days.
