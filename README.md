# Squad Staffing Grid

This page is for a product lead who has one squad and several projects, and needs to know when each
will launch. You paint projects across a grid of people and half weeks, and the page predicts their
finish dates. It allows for learning time, divided attention and work that must come first. It also
shows which painted time is wasted, and which skill is holding up each launch.

## Running it

The page has no server, and keeps your plan in the browser. It's written in Stet, whose pages are
experimental, and has been tried only in Chromium. Run the first of these, and open the address that
it prints.

    stet run --watch    # serves the page
    stet prove          # proves its claims
    stet test           # runs its tests, many of them in Chromium
    stet release        # writes the site to site/dist

## A first plan

A first visit shows a sample. These steps replace it with a smaller plan of your own.

1. In the **Plan** menu, choose **Start an empty plan**, and then **Replace**.
2. In the same menu, choose **Start and length…**, enter 1 March 2027 and 4 weeks, and save.
3. Use **Add**, beside Squad, to add three people. Tick Design for Dee, Build for Bo and Test for
   Tess.
4. Use **Add**, beside Launches, to add a project called Round Ups. Give it 5 design days, 10 build
   days and 2.5 test days, and tick all three people as knowing it already. Its lane, under the
   grid, says "No finish date" and "17.5 days short", since nothing is painted yet.
5. Round Ups is now your brush. Drag over Dee's first week, Bo's first three weeks and Tess's last
   two. Each week has two cells.

The grid now looks like this.

           Mar 1    Mar 8    Mar 15   Mar 22
    Dee    ### ###  ___ ___  ___ ___  ___ ___      ### solid      ___ free
    Bo     /// ///  ### ###  ### ###  ___ ___      /// hatched
    Tess   ___ ___  ___ ___  /// ///  ### :::      ::: dotted

**The finish** is in the lane, which says "Wed Mar 24". Design takes the first week, building takes
the next two, and testing takes half of the fourth.

**The hatching** shows that Bo and Tess each come a week too early. Point at Bo's first cell, and
the page says "20 h wasted, waiting on 5 days of design". Tess's last cell is dotted, because the
project is finished by then. The ledger, at the foot of the page, adds up where all the painted time
went.

**The holdup** is under the finish. The lane says "Held up by building" and "One more builder would
save 1 week", since Tess is already waiting to test.

### Carrying it forward

Suppose that two weeks have passed, and the building has gone more slowly than you planned.

1. In the Plan menu, choose **Carry forward…**, and enter 15 March 2027. The form shows that 5 days
   of building and 2.5 of testing should be left.
2. Change the building to 7.5, and save. The grid now starts on Mar 15, and the lane says "No finish
   date", "5 days short" and "Was Wed Mar 24".
3. Click **Fill the gap** in the lane. It paints one more of Bo's cells, and Round Ups finishes on
   Fri Mar 26.

Click a name to edit that person or project, and press **?** for the keys. The Plan menu also
downloads your plan as a file, and opens one again.

## What is proved, and what is only tested

A proof holds for every plan, while a test tries some. Here the main calculations are proved, and
the page around them is only tested.

**These are proved.**

- The forecast follows the rules under "How work gets done" and "What holds up a launch", to the
  minute and including ties. It always ends and never panics, though no other code is proved free of
  panics.
- Painting, changing the calendar or the assumptions, and adding, editing or removing a person or a
  project each make their own change and keep the rest of the plan.
- Free wasted cells erases just the cells that its rule gives, and moves no finish.
- Fill the gap always ends, paints only free cells where the person can work, and moves no other
  project. If it stops short, nobody is free for the stage where the work stops while that stage is
  open. Its choice among the people who are free in a half week follows its rule.
- A carry with no corrections moves no finish, shortfall or minute, and keeps the work, practice and
  finishes that the forecast gave. A correction affects no other project, and a figure that's saved
  as shown keeps its minutes.
- Clearing removes just the old launches that are unpainted and ticked, and moves no other finish
  and no cell's minutes.
- The check before starting over or opening a file never replaces an open plan that has people or
  projects without asking. This proof rests on Stet's experimental model of a page.

The forecast's proofs compare the code with site/src/rules/definition.stet, which defines the
forecast from the plan alone. Nothing proves that this definition is what the owner meant, so a
separate, plain model in forecast.tests has to give the same answers on generated plans and on the
sample. Some claims share short accessors with the code, such as `Account.total`, and suppose that
sums don't overflow.

**Everything else is only tested,** including these.

- Tests check how the page reads clicks and typing, which calculation each button calls, and how the
  result is shown, printed, saved and undone. That includes every message and its counts, the forms'
  refusals, the figures kept for each week of a carry, other tabs, older plans and the example
  above.
- Tests check that Fill the gap paints the person whom it chose, and stops once the project
  finishes. On generated plans with no carried practice, it has to match a plain model.
- Tests check that a project corrected to nothing launches on the right Friday, that the order of
  the people changes no date, and that where nobody more would cut a shortfall, one more person with
  the blamed skill wouldn't add to it.
- Tests check which presses don't paint, with turns of the wheel standing in for a gliding page.
  Real flicks were tried in Chromium's emulation, but not on a phone.

That today's line passes behind the cells' labels was checked only in pictures.

## The rules

### How work gets done

Each project needs design, building and testing, in that order. Effort counts only when the person
has the skill and the earlier stage is finished. A stage opens in the half week after the one before
it ends, and a stage of 0 days is skipped.

A project finishes in the first half week that leaves nothing undone. A project without enough
effort painted shows its shortfall, and gets no finish date. The shortfall is all the work that's
left at the end of the grid, including later stages that are painted but never open.

A cell is 2.5 days, and ends on a Wednesday or a Friday. Time is counted exactly, in whole minutes,
with 480 to a day and 1,200 to a cell. Every painted cell is accounted for as productive, overhead
or wasted, and one cell can be partly each.

Overhead is the switching and learning of someone who can do the open stage. The figures here are
the usual ones, and **Assumptions** changes them.

- Up to three projects share a cell equally. Each after the first takes 20% off every share, even if
  its own share is wasted.
- A newcomer is anyone who isn't marked as knowing the project. They start at 40% of full pace, and
  reach it after two full weeks of work on that project. Waiting teaches them nothing. What they get
  done in each share is rounded down to a minute, and the fraction that's lost counts as learning.

Time is wasted as waiting, and is hatched, if the person can't do the open stage but could do a
later one that has work left. Other waste is dotted: either the work that's left takes other skills,
or there isn't enough of it to use the time. In a stage's last half week, the upper rows get the
credit.

### What holds up a launch

A project has a holdup unless it has launched. To find it, the page tries one more person in each
skill, who knows the project and is always free. A skill whose stage never opens is never blamed.

A project that finishes is held up by the skill in which that person would save the most time. Ties
go to the longer stage, and then to the earlier. Help that would delay the launch saves nothing.

A project with no finish date is held up by the skill in which they'd leave the fewest minutes
undone. If several would finish it, the soonest wins, and any other tie goes to the later stage. A
line says when it would then finish, or how short it would still be.

If no extra person would cut the shortfall, there's no such line, and the stage where the work stops
is blamed. If the plan ends before that stage can start, the blame goes to whatever holds up the
stages before it.

### What the page shows

Days and hours are shown to the nearest tenth, and only no time at all is shown as 0. Work that's
left, which includes a project's days of work, is rounded up to a tenth of a day instead. Early and
late are in calendar days.

Whichever skill is blamed, a project with no finish date shows the days left in each stage, or else
that the plan ends before the stage where it stops can start.

A line behind the cells' labels marks the end of today, by the device's date, if that's in one of
the grid's weeks. For today and for a target, a weekend lies at the end of Friday. Once the plan's
first week has passed, a notice gives its age in weeks, from Monday to Monday, and offers to carry
it forward. The clock never changes a saved plan or its forecast, so until you carry it, half weeks
that have passed count like any others.

On the screen every week has its date. In print, where they don't all fit, weeks are dated at even
steps from the first, alike over the grid and the charts. A last date that would run past the end is
left out, so none is cut short. A printed target's date is on the side that has more room.

### Painting

A drag paints a block of cells. The dates follow as you go, and Escape calls it off. A project
replaces the paint in a cell, unless you hold Shift or turn on **Split cells**, and splitting never
pushes a project out. Time off isn't paint, and only the eraser removes it. On a touch screen, you
scroll sideways by the charts, or pick **Inspect**.

Some presses paint nothing, so that you can't change a cell by accident.

- A press that begins while a dialog, the Plan menu or Assumptions is open paints nothing, and
  doesn't work Fill the gap or Free wasted cells. Assumptions lets it through to any other button.
- Once a click or a tap has closed one of those, or a toast, a press within half a second and 30
  pixels of it is taken for the second half of a double click, and does nothing. So a slower double
  click counts as two clicks, and a deliberate press that's so quick and so near has to be repeated.
- A finger or a pen that lands within a fifth of a second of any scrolling, even the page's own,
  paints nothing, however long it stays down. A mouse doesn't have to wait.
- Space and Enter paint when they go down, and not again while they're held.

### Fill the gap and Free wasted cells

**Fill the gap** paints a project that falls short into free cells, even in weeks that have passed,
and moves no other project. It adds people only to the stage where the work stops. It doesn't hurry
an earlier stage that already finishes, even if that would make room or is the one that's blamed.

It prefers someone who knows the project, and then whoever has the most time on it: their carried
practice, plus 2.5 days for each of their cells that has the project, split or whole. Ties go to the
upper row.

**Free wasted cells**, under the board, erases the cells in which every minute is wasted, and moves
no finish. It keeps any cell, split or whole, that has time waiting on a project with no finish
date. Such a cell stays hatched, and the ledger counts it as wasted. The button counts only what it
will erase, and is hidden if that's nothing. Its message says how many wholly wasted cells it kept.

### Carrying forward

The date that you choose stands for its week, which has to be after the plan's first, and may be
past its end. The form opens on this week, or on the plan's second if that's later.

For each project that hasn't launched, the form has the days that the forecast leaves in each stage
as that week begins, and the finish or shortfall that they'd give. Each can be corrected, from 0 to
9999 days in tenths. A blank is refused, so that a slip can't launch a project. Here and in a
project's own form, a figure that's saved as it was shown keeps its exact minutes.

Saving starts the plan on that week's Monday and keeps its length, with free weeks at the end.
Paint, time off and targets keep their dates. From then on, all these rules apply to just the new
grid and the work that's left. Carrying with no corrections, however often, changes no finish date,
no shortfall and no minute of any cell that stays. Correcting one project changes no other's finish
or shortfall.

Everyone keeps the practice that the forecast gave them in the weeks that left, whatever was
corrected. It's kept as time worked, so it marks nobody as knowing a project, and later assumptions
apply to it. A person's form lists any that they have on projects that they're new to. It goes when
that person or project is removed.

A project with nothing left has launched: on its forecast finish if that's in the weeks that left,
and otherwise on the Friday before the new start. Its paint is wasted as not needed. Only a launched
project's own form can be saved with no days, and giving it days reopens it.

Each project remembers its finish, or its launch, from just before the latest carry and its
corrections. While its finish differs from that, its lane says "Was" with that date, or "Had no
finish date". A project that's added later has no such line.

While the form is open, its figures and ticks belong to the week that they were entered for, and
come back with it by any route. A figure that was invalid comes back blank. Saving uses only the
week that's shown, and closing the form forgets them all. The form's Download has the plan as it
stands, with every project, and Cancel changes nothing.

### Clearing old launches

An old launch is a project that had launched when the carry form opened, at least 14 days before the
Monday that the plan is carried to. One that launches in this carry isn't one.

The form lists old launches in the order of their lanes, with their dates, and each week's list
starts all ticked. With nothing to list, there's no heading. Saving removes just those that are
listed and ticked, as their own forms would.

An old launch that's still painted in the weeks that stay isn't listed, since a project that shared
a cell with it might then finish sooner. The form names it and says why it stays. It's listed once
its paint has left the grid or been erased, and its own form can remove it at any time.

### Changing, replacing and undoing

A plan runs for 1 to 52 weeks. In **Start and length…**, paint and time off move with the start, and
shortening the plan drops any that's past its end. The form warns of both. Targets, launches and
remembered finishes keep their dates.

Starting an empty plan, starting from the sample and opening a file all ask first, unless the
present plan has neither people nor projects, or is the same as the new one. The question counts the
present plan's people and projects, and gives Undo's limit. Its Download saves the present plan and
leaves the question open. Cancel has the focus at first, and like Escape it changes nothing.

**Undo** keeps the last 200 changes, until the page is reloaded or another tab changes the plan. A
carry with its corrections and clearing is one change, and so are the slides of one visit to
Assumptions. Replacing the plan is one too, so the old plan is gone at the 200th change after that.

An open form closes, unsaved, if another tab changes the person, project or calendar that it shows.
Carry forward and the question about replacing close, and do nothing, at any change to the plan.

### Saved plans and files

A plan can't be read if a number is out of range, a row is the wrong length, an id is repeated, some
paint or practice has no project, or a project has both work left and a launch date, or neither.
Such a file is refused with no question. If it's the browser's saved plan that can't be read, the
page shows the sample with a warning, and any change replaces what was saved.

Older plans have a project's work in tenths of a day, and are converted to minutes as they're read.
An older page can't read a plan that this one has saved, if it has any projects.

## Known limits

- High-contrast mode shows no hatching, so productive and wasted cells look alike there.
- The brushes stay in view as the page scrolls, so many of them can cover a short screen.
- Shift splits cells only if it's held as a drag begins. Pressed later, or with Space, it doesn't.
- Fill the gap never takes a cell back, so it may paint one that turns out not to be needed.
- More paint may lose a launch its date. An extra designer ends design sooner, so a newcomer who
  designs and then tests has less practice, and may test too slowly.

## The code

site/src/rules has the rules and their claims, with no vars or views. Read definition.stet first.

- What's saved is in plan.stet, project.stet, person.stet, cell.stet and assumptions.stet. The
  changes folder edits a plan, and older_format.stet reads older ones.
- Work is kept in exact minutes, in work.stet. estimate.stet turns it into the forms' days and back.
- The forecast is built up through step.stet, burndown.stet, ending.stet and holdup.stet, to
  `predict` in forecast.stet.
- The larger changes are in stroke.stet, remedies.stet, carry.stet and clearing.stet.
- The longer lemmas are in the proofs folder.

The state is in site/src, in document.stet (the saved plan and its history), painter.stet (the brush
and the stroke), presses.stet (which presses may change cells), dialogs.stet and today.stet.
site/src/views draws it, and has the claim about replacing a plan, on `propose` in replacement.stet.

Tests lie beside the code that they try. The page tests share their steps and a plan that was worked
out by hand, in site/src/pages.tests, and readme.tests follows the example above.

The page uses Stet's look, icons, avatars, dialogs, menus, toasts, tooltips, shortcuts, uploads,
undo and, for the ledger and the work that's left, data_table. These parts were left out:

- **data_table's grid** edits a record's fields as text, and these cells are painted and have to
  line up with the charts. The staffing grid uses just its rules for the cursor and for blocks.
- **sortable** draws only lists, and the order of the rows changes no date.
- **panes** would scroll the grid and the charts apart, and they share one time axis.
- **relative_time** counts from a moment, and the notice counts whole weeks from Monday to Monday.
- **combobox** would hide choices that fit in a few checkboxes.
