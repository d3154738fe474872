# Reviews

## January 8, 2027, of commit 2713e7d

I found two bugs, both in how a form treats an entry that it can't read, and none in how bills are divided.

In the cases below it's 2027. Unless a case says otherwise, Ana, Ben and Cy have had tenancies since 2026, with no end, in rooms of sizes 50, 30 and 20.

### Bugs

**1. Change rooms turns a mistyped last day into a tenancy with no end.**

- **Input.** Ana's tenancy ends on January 31. A standing bill of $30.00 for March is 15.00 each for Ben and Cy. Open her tenancy, and change just the month of Last day to 02, so that it reads 02/31/2027. Press **Change rooms…**, choose another room from January 15, and save. Typing 02/29/2027, 02/28 with no year, or 02/28/20277 does the same.
- **Right answer.** The date is refused, as it is when Save is pressed in that same form. Only a blank last day means no end, and Ana owes nothing for March. With 02/28/2027 she doesn't.
- **What it did.** The field got a red outline, but Change rooms went ahead with no message, to a form that doesn't show the last day. Her new tenancy was saved with no end. The March bill became 10.00 each, so she goes on being charged after she has left.

**2. Switching a bill's kind and back drops a mistyped standing part without a word.** This one takes an unlikely order of clicks.

- **Input.** A usage bill of $130.00 for January 1 to 30 has a standing part of $10.00, and Ana is away throughout. It's 3.34, 63.33, 63.33. Edit it, type `$30` as the standing part, press **Standing**, then **Usage**, and save.
- **Right answer.** The entry is refused, as it is without those two presses, or else the form says that the standing part is gone. README.md has it dropped by saving as rent or standing, and this was saved as usage.
- **What it did.** It emptied the field, left out its usual "Saving this drops them" warning, and saved the bill with no standing part: 0.00, 65.00, 65.00.

### For the owner to decide

I saw each of these. They may be as intended, but could cost someone money or work.

- **Removing a housemate leaves the room that was made for them.** January's rent of $900 is 450, 270, 180. Add Di from January 8 in a new room, and remove her. The question says that bills are divided "as if they'd never lived here", but her room still counts, and the rent is 421.46, 275.71, 202.83. If the landlord pays for empty rooms, they're charged 171.20.
- **Removing someone who paid a bill cancels what's owed for it.** Cy paid $30.00 and is left out, so Ana and Ben each owe Cy 15.00. Remove Cy, and nobody owes anybody. The question doesn't mention the bills that they paid.
- **The landlord can be charged while someone who's left out lives there.** Ana has gone, Cy leaves on January 15, and Ben paid a $30.00 standing bill for January 1 to 30 that leaves Ben out. Settle up says "Landlord pays Ben $15.00". The breakdown shows it, but the form only warns when nobody at all is ticked.
- **Dragging a bill's edge past a dated reading stops it counting, and only the form says so.** A bill for January 1 to 30 read 0, then 200 on the 11th, then 300. End it on the 10th, and the breakdown says that 300 units were used from January 1 to 10.
- **Repeat drifts after February.** Rent for December 30 to January 29 repeats as January 30 to February 27, February 28 to March 28, and March 29 to April 26. It never gets back to the 30th.
- **A mistyped standing part is also emptied by Add a dated reading.** A notice quotes it, but doesn't say what to type, and Save then takes the bill without one. That notice covers half of Save, as "Deleted" does in a window of 360 by 640.
- **The ways to lose work that README.md lists are real, and give no notice.** Two tabs that saved at the same instant lost a bill in eight tries of eight. After a rollback, the old build charged Cy for a bill that left Cy out, and its next save dropped the tick. After opening a file and reloading, Undo can't bring back the house that it replaced. An old tab that was left open is safer than README.md says, since its save was refused.

### What I tried

All of this was on the built page, in Chromium. I didn't try killing the browser.

- **Shares.** 1,440 bills in 120 random houses agreed to the cent with a model in exact fractions, and the suggested transfers left everyone even. They had up to 12 housemates, dated rooms, guests, both spreads, standing parts, readings, people left out, and amounts from 0.01 to the limit.
- **Entries.** Amounts and readings with odd separators in English, German and French, a utility bill saved again in six other locales, and impossible or half-typed dates.
- **Doing and undoing.** Double clicks on Save and Mark paid, Ctrl+Z in a form, drags that leave the calendar or are abandoned, removing people, and replacing the house and getting it back.
- **Storage.** Files that were cut short, empty, doubled, nested or opened twice, an unreadable house, two tabs, and full storage over a change of date.
- **Size.** Ten years with 53 housemates and 605 bills loads or saves in about 1.5 s, or 6 s with a 100-year bill. A bill with 364 readings takes under a second. Save stayed in sight in four sizes of window.

## January 8, 2027, second review, of commit a15d710

I looked where the review above didn't, and found two more bugs: one in Settle up, and one on a touch screen. The code hasn't changed since that review, so its two bugs stand.

It's 2027. Unless a case says otherwise, Ana, Ben and Cy have had tenancies since January 1, 2026, with no end, in rooms of sizes 50, 30 and 20.

### Bugs

**1. Marking one transfer paid can change whom the others pay, and then their real payments can't be recorded.**

- **Input.** Ana, Ben, Cy, Di and Ed live here all January. Ana paid a standing bill of $100.00 for January 1 to 30, and Ben paid another. Settle up, and the summary for the group chat, say that Cy pays Ana $40, Di pays Ben $40, Ed pays Ana $20 and Ed pays Ben $20. Press **Mark paid** on "Ed pays Ana".
- **Right answer.** The other three stay as they were. Ed did just what the page asked, nothing else has changed, and the others may already have paid by that list.
- **What it did.** With no notice, the list became **Cy pays Ben** $40, **Di pays Ana** $40 and Ed pays Ben $20. Mark paid is the only way to record a payment, so Cy's $40 to Ana can't be entered, short of deleting Ed's. Marking the three that are left records "Cy paid Ben", and ends at "Nobody owes anybody". If Cy went by the chat and Di by the page, Ana has then had $100 and Ben $20, when each was owed $60.
- Bills of $120.00 and $95.00 do the same. In a model of the rule, I found no case with only three or four housemates.

**2. Pinching to zoom on a bar changes its dates, and can divide old bills again with nothing to show for it on the calendar.**

- **Input.** Ben paid rent of $900 for January 1 to 30, 2026, which is 450, 270, 180. On a touch screen of 390 by 800, with January 2027 in view, put two fingers on Ana's tenancy, 50 pixels apart, and spread them by 110 pixels each. I used Chromium's touch emulation, and not a real phone.
- **Right answer.** The page zooms, as it does for the same pinch on its title, or else nothing happens. Nobody who pinches means to change the day that Ana moved in.
- **What it did.** It didn't zoom, and saved her first day as January 11, 2026. That rent became 300, 345, 255, and Cy's debt to Ben went from $180 to $255. Once the fingers lift, her bar and the totals beside the names are as they were, and there's no notice. The same pinch on a bill moved it by ten days.

### For the owner to decide

I saw each of these. They may be as intended, but could cost someone money.

- **One finger or one key can also move a first day that's out of sight.** In bug 2's house, a sideways swipe along Ana's bar, as if to turn the month, moved her first day by 17 days. So does the right arrow, by one day, after her form is closed. The bar looks the same afterward, and Undo is gone at the next reload.
- **Only the whole of a transfer that's suggested now can be recorded.** Ben is told to pay Ana $10. If the next bill is entered before that's marked, the only button is for $20. Nor can a part payment be entered.
- **Correcting a newcomer's first day leaves their new room's first day behind.** January's rent of $900, for the 1st to the 30th, is 450, 270, 180. Add Di in a new room from the suggested January 8, and then correct her tenancy to February 1. The rent is 421.46, 275.71, 202.83, since her room counts as empty from the 8th. The breakdown says so, but the form doesn't.
- **Add a housemate can suggest a room that's taken.** Here the three moved in on December 1, 2026. Page back to November and add Di. The form suggests January 8, in Ana's room, with no warning. Saved like that, Ana's part of that January rent falls from 450.00 to 277.50.

### What I tried

All of this was on the built page, in Chromium. Apart from the above, I found nothing wrong.

- **Settling and the table.** Marking transfers paid out of order and by the keyboard, a double click on a repayment's Delete, sorting All bills, and replacing the house while on the table's second page.
- **Long sessions.** Five runs made 187 random drags, deletions, repayments and changes of rule. The figures while a bar was held were those that it saved, a fresh tab showed the same house, and Undo and Redo went through every step exactly.
- **Touch and keys.** Taps, scrolling from a bar, walking a bar across months by the arrows, and Ctrl+Z behind a form or a question.
- **Entries.** Names with markup, emoji, invisible characters or 300 letters, room sizes with separators, mistakes inside folded options, removing a reading beside a mistyped one, and doubled tenancies and trips. I also saved a bill again in eight locales, with time zones from UTC−11 to UTC+14.
- **Storage.** Blocked storage is reported. Undo in a tab that had missed another's save, or was brought back by Back, lost nothing. A killed browser lost a change made 1 s before, as README.md warns, and kept ones made 8 s and 70 s before.
- **Size.** With ten years, eight housemates, 600 bills and 720 trips and guests, a step of a drag took under 0.1 s, and an arrow key about 0.5 s.
