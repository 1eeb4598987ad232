# Reviews

The five bugs below have since been fixed. The owner has answered the questions too, and the page
stays as it was on each. README.md has the rules as they are today.

## 8 January 2027, at db10c7e

Three bugs, all in how the page takes input or keeps history. No proved rule failed.

I drove the built page in Chromium with real keys and clicks. "The sample" is a fresh one that starts
on Monday 1 March 2027.

### Bugs, worst first

**1. Typing another day of the same week in Carry forward throws away the corrections, and ticks
launches that were unticked.**

- *Input A.* On the sample, open Carry forward and choose 12 April. Correct Card Freeze's testing
  from 4.0 to 20, so that the form says "No finish date, 16 days short". Go to the day in the date
  field, press 1 and then 4, for 14 April, and save.
- *Input B.* Carry the sample to 12 April. Open the form again, choose 10 May, and untick Savings
  Pots. Go to the day, press 1 and then 2, for 12 May, and save.
- *Right answer.* In A, Card Freeze is 16 days short. In B, Savings Pots stays. README.md says of
  both the figures and the ticks that another day of the same week doesn't reset them.
- *What it did.* In A, the figure went back to 4.0, and Card Freeze was saved as finishing on
  Fri Apr 23. In B, Savings Pots was ticked again, and was cleared. No message says so, and on a phone
  or with many projects the ticks are out of sight of the date. Stepping the day with the up arrow
  kept the correction.

**2. A double click on a dialog's Save or Cancel paints the cell that's behind the button.**

- *Input.* On the sample, in a window whose page is 1366 by 650, choose Plan, then Start an empty
  plan, and double-click Cancel, with 120 ms between the clicks.
- *Right answer.* The plan is as it was. README.md says that Cancel changes nothing.
- *What it did.* Callum Reid's cell for Apr 21 – Apr 23 lost Card Freeze and Instant Payments, and was
  saved as Savings Pots. Card Freeze went from Fri Apr 23 to "No finish date, 1 day short", with no
  message. It takes a button that lies over the grid, which is usual in a larger squad. With 14
  people at 1400 by 1000, a person's Save and Cancel and the calendar's Save each overwrote a cell.

**3. Undo stops after 200 changes, so a replaced plan is lost while the page promises it back.**

- *Input.* On the sample, choose Start an empty plan, and Replace. Add a person, and make 200 strokes,
  such as marking a cell as time off and erasing it 100 times. Then undo as far as it goes, with no
  reload and no other tab.
- *Right answer.* The sample comes back. The help says "Undo brings the old plan back, until you
  reload or another tab changes the new one", and README.md says that of every change. Neither they
  nor the question gives a limit.
- *What it did.* Undo was disabled after 200 steps, on the new plan with its one person.

### For the owner to decide

README.md names each of these but the last, so they aren't counted as bugs. I saw them all.

1. **Should Fill the gap paint weeks that have gone?** On 17 May, with the sample not yet carried, it
   painted six past cells and said "Joint Accounts now finishes on Fri May 14", three days earlier.
2. **Should an old launch that's still painted be cleared?** The ticket has no such exception, and
   it's README.md's open question. One stray cell of Savings Pots keeps it off the list, even though
   it shares that cell with nothing and clearing it could move no date.
3. **Should a saved plan that can't be read be replaced with no question?** With one that's cut
   short, or from a newer page, the sample shows under a warning, and one click on a cell replaces it.
   Undo gives the sample. The old text stays in the browser's storage as "plan.unread", but the page
   offers no way to download it. Rule 6 says that a plan is never replaced without the user's say.
4. **Should leave move with the start?** Starting the sample a week later moved Jonas's week off from
   29 March to 5 April. The form does warn of it.
5. **Should more paint be able to lose a launch its date?** A project needs 6, 2.5, 5, and a newcomer
   designs and then tests it. Two cells of an extra designer turned "Fri Mar 26" into "1.2 days short".
6. **Should Fill the gap hurry an earlier stage?** Five weeks, and a project needs 20, 10, 0, with one
   designer painted for four. It left the project 5 days short, though a second designer was free
   throughout.
7. **Should the click that closes Assumptions also paint?** On a cell, it overwrites that cell. The
   click that closes the Plan menu doesn't.

### What else I tried, and found right

- A separate model, written in JavaScript, against the page on 90 random plans in three time zones,
  over a new year and a leap day. That took in 183 carries, 27 cleared launches, 60 fills and 34
  frees. Every finish, shortfall, margin, blamed skill, ledger figure and filled cell matched.
- Two tabs, going back to the page after another tab's change, full storage, and shortcuts pressed
  while a form is open.
- Files that were empty, cut short, doubled or from a newer page, and starts in 2000 and 2999.
- Half-typed and impossible target dates, and numbers in English, German and French.
- Names with markup, emoji, Arabic or 400 letters, and two projects with one name.
- A drag down 39 rows, on a phone too, and clearing launches while the ledger is on its second page.
- 40 people, 40 projects and 52 weeks. Opening Carry forward took under 2 s, and saving it under 1 s.
  Filling 4,060 cells took 2.5 s.

## 8 January 2027, a second look, at 3bea7ab

Two more bugs, one on touch screens and one in print. The code hasn't changed since the review above,
so its three bugs and seven questions stand. I didn't repeat its check of the forecast against a model.

I drove the released page in Chromium, on the same sample. Touches went through Chromium's emulation
of a phone, and I had no real one.

### Bugs, worst first

**1. The touch that stops a scrolling page paints the cell that it lands on.**

- *Input.* Open the sample on a touch screen of 390 by 750, and leave the brush as it is. Flick the
  first chart to the left, which is how README.md says to scroll sideways. While the weeks are still
  gliding, stop them with a finger on Callum Reid's row. I touched 50 ms after the flick, for 80 ms.
- *Right answer.* The weeks stop, and the plan is as it was. The user has only scrolled, and can't aim
  at a moving cell. Chromium doesn't count such a touch as a click: on a person's name, it opens no form.
- *What it did.* Callum's cell for Apr 7 – Apr 9 or Apr 12 – Apr 14 lost Card Freeze and Instant
  Payments, and was saved as Savings Pots, in four tries of four. Card Freeze went from Fri Apr 23 to
  "No finish date, 1 day short", with no message. Stopping a flick down the page paints too. With
  Inspect picked, nothing is painted.

**2. A printed plan has wrong dates over its weeks.**

- *Input.* Lengthen the sample to 17 weeks, and print it to a PDF on A4, in landscape.
- *Right answer.* The weeks of May are headed May 3, May 10, May 17, May 24 and May 31, as on the screen.
- *What it did.* They read "May 3", "May 1", "May 1", "May 2" and "May 3", over both the grid and the
  charts. Nothing shows that a digit is missing, so a reader would place that work up to four weeks
  early. On upright A4, even the 12-week sample loses part or all of the last digit of May 10 and
  May 17. The finish dates beside the charts are right.

### For the owner to decide

I saw each of these. They're numbered on from the seven above.

8. **Should the hatching show in high-contrast mode?** With forced colors, a productive cell, a waiting
   one and an unneeded one are all the same empty outline, and the legend has no swatches. The brief
   promises hatching, but says nothing of this mode.
9. **Should the brushes stay on screen when they fill it?** On a phone held sideways, at 844 by 340,
   they cover over half the height with 12 projects, and all of it with 24, so that the grid and the
   lanes scroll by unseen. At 1366 by 650 with 40 projects, the up arrow takes the cursor behind them.
10. **Should Fill the gap take back a cell that turns out not to be needed?** README.md lists "no more
    than it needs" as only tested. A project needs 0, 2.5, 0. A newcomer is free, and a builder who
    knows it is off for just the first half week. It paints a cell of each, and finishes on Fri Mar 5.
    Erasing the newcomer's cell leaves that date as it is.
11. **Should Shift always split?** README.md says "Hold Shift to split cells", and the help adds "as you
    begin". Shift with Space, or Shift pressed after a drag has begun, replaces the cell's project.

### What else I tried, and found right

- Drags along a row or a column that's partly out of view, at the bottom and the right, and about 60
  random drags with the page scrolled to its end. None painted a row or a half week that it shouldn't.
- Undo, a change of brush and the help in the middle of a drag, and the arrows under a resting mouse.
- Pinching over the grid, and tapping outside the Plan menu or the help to close it. None painted.
- Days typed as 12.25, "20 days", -3, 10000, "2,5" and "1,000", and then a click elsewhere in the form.
  Only the last was saved, as 1000. Enter, Tab and the arrows in Carry forward's table.
- Undo while a slider has the focus, and shortcuts while the Plan menu is open.
- A mended file chosen again after a refusal, one with a byte order mark, one in the older format, and
  a dropped folder.
- Two tabs that each add a project, a project removed while another tab's form has it ticked, and a
  tab that was frozen during another's change.
- Storage turned off, which the page reports, and a page left open from Sunday into Monday.
- Ten browser locales, among them Arabic, Persian and Thai, which all gave the same dates.
- A drag with 40 people, 40 projects and 52 weeks, which took about a quarter of a second a cell.
