# Reviews

## January 8, 2027, of commit 2713e7d

I found two bugs, both in how a form treats an entry that it can't read, and none in how bills are divided.

In the cases below it's 2027. Unless a case says otherwise, Ana, Ben and Cy have had tenancies since 2026, with no end, in rooms of sizes 50, 30 and 20.

### Bugs

**1. Change rooms turns a mistyped last day into a tenancy with no end.**

- **Input.** Ana's tenancy ends on January 31. A standing bill of $30.00 for March is 15.00 each for Ben and Cy. Open her tenancy, and change just the month of Last day to 02, so that it reads 02/31/2027. Press **Change rooms…**, choose another room from January 15, and save. Typing 02/29/2027, 02/28 with no year, or 02/28/20277 does the same.
- **Right answer.** The date is refused, as it is when Save is pressed in that same form. Only a blank last day means no end, and Ana owes nothing for March. With 02/28/2027 she doesn't.
- **What it did.** The field got a red outline, but Change rooms went ahead with no message, to a form that doesn't show the last day. Her new tenancy was saved with no end. The March bill became 10.00 each, so she goes on being charged after she has left.

**2. Switching a bill's kind and back drops a mistyped standing part without a word.** This one takes an unlikely order of clicks.

- **Input.** A usage bill of $130.00 for January 1 to 30 has a standing part of $10.00, and Ana is away throughout. It's 3.34, 63.33, 63.33. Edit it, type `$30` as the standing part, press **Standing**, then **Usage**, and save.
- **Right answer.** The entry is refused, as it is without those two presses, or else the form says that the standing part is gone. README.md has it dropped by saving as rent or standing, and this was saved as usage.
- **What it did.** It emptied the field, left out its usual "Saving this drops them" warning, and saved the bill with no standing part: 0.00, 65.00, 65.00.

### For the owner to decide

I saw each of these. They may be as intended, but could cost someone money or work.

- **Removing a housemate leaves the room that was made for them.** January's rent of $900 is 450, 270, 180. Add Di from January 8 in a new room, and remove her. The question says that bills are divided "as if they'd never lived here", but her room still counts, and the rent is 421.46, 275.71, 202.83. If the landlord pays for empty rooms, they're charged 171.20.
- **Removing someone who paid a bill cancels what's owed for it.** Cy paid $30.00 and is left out, so Ana and Ben each owe Cy 15.00. Remove Cy, and nobody owes anybody. The question doesn't mention the bills that they paid.
- **The landlord can be charged while someone who's left out lives there.** Ana has gone, Cy leaves on January 15, and Ben paid a $30.00 standing bill for January 1 to 30 that leaves Ben out. Settle up says "Landlord pays Ben $15.00". The breakdown shows it, but the form only warns when nobody at all is ticked.
- **Dragging a bill's edge past a dated reading stops it counting, and only the form says so.** A bill for January 1 to 30 read 0, then 200 on the 11th, then 300. End it on the 10th, and the breakdown says that 300 units were used from January 1 to 10.
- **Repeat drifts after February.** Rent for December 30 to January 29 repeats as January 30 to February 27, February 28 to March 28, and March 29 to April 26. It never gets back to the 30th.
- **A mistyped standing part is also emptied by Add a dated reading.** A notice quotes it, but doesn't say what to type, and Save then takes the bill without one. That notice covers half of Save, as "Deleted" does in a window of 360 by 640.
- **The ways to lose work that README.md lists are real, and give no notice.** Two tabs that saved at the same instant lost a bill in eight tries of eight. After a rollback, the old build charged Cy for a bill that left Cy out, and its next save dropped the tick. After opening a file and reloading, Undo can't bring back the house that it replaced. An old tab that was left open is safer than README.md says, since its save was refused.

### What I tried

All of this was on the built page, in Chromium. I didn't try killing the browser.

- **Shares.** 1,440 bills in 120 random houses agreed to the cent with a model in exact fractions, and the suggested transfers left everyone even. They had up to 12 housemates, dated rooms, guests, both spreads, standing parts, readings, people left out, and amounts from 0.01 to the limit.
- **Entries.** Amounts and readings with odd separators in English, German and French, a utility bill saved again in six other locales, and impossible or half-typed dates.
- **Doing and undoing.** Double clicks on Save and Mark paid, Ctrl+Z in a form, drags that leave the calendar or are abandoned, removing people, and replacing the house and getting it back.
- **Storage.** Files that were cut short, empty, doubled, nested or opened twice, an unreadable house, two tabs, and full storage over a change of date.
- **Size.** Ten years with 53 housemates and 605 bills loads or saves in about 1.5 s, or 6 s with a 100-year bill. A bill with 364 readings takes under a second. Save stayed in sight in four sizes of window.
