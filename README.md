# Squad Staffing Grid

Paint projects across a grid of people and half weeks, and see when each will launch. The page
allows for learning time, divided attention and work that must come first. It hatches the cells
that wait on earlier work, and names the skill that holds up each launch. It has no server, and
keeps the plan in the browser.

It's written in Stet, whose pages are experimental, and has been tried only in Chromium.

    stet run --watch    # serves the page
    stet prove          # proves its claims
    stet test           # runs its tests, many of them in Chromium
    stet release        # writes the site to site/dist

## Using it

- Pick a project and **drag** over the grid. The dates follow as you go, and Escape calls it off.
  Hold **Shift** to split cells between projects. Point at a cell to see where its hours went.
- **Click a name** to change a person's skills, or a project's days of work and target date.
- **Fill the gap** paints free people onto a project that falls short. **Free wasted cells**, under
  the board, erases the cells that do no good at all, unless they wait on a short project.
- **Assumptions** sets what switching and learning cost. **Plan** sets the calendar, downloads or
  opens a file, and starts over. It asks before it replaces a plan.
- **Undo** keeps the last 200 changes, until the page is reloaded or another tab changes the plan.
  Replacing the plan is one of them, so the old plan is gone at the 200th change after that. The
  slides of one visit to Assumptions are one step.
- **Carry forward**, in the Plan menu, drops the weeks that have gone, and takes the work that's
  really left. It also clears old launches, except those that you untick. Once the plan's first week
  has passed, a notice offers it too.
- An open form closes, unsaved, if another tab changes the person, project or calendar that it shows.
  Carry forward closes at any change to the plan.
- Press **?** for the keys. On a touch screen, scroll sideways by the charts, or pick Inspect.

## The rules

1. Effort counts only when the person has the skill and the earlier stage is finished.
2. Every painted cell is accounted for as productive, overhead or wasted.
3. A project without enough effort painted shows its shortfall, and gets no finish date.
4. No skill is blamed for a shortfall if one more person with another skill would leave less undone.
5. Free wasted cells moves no finish, and never erases paint that waits on a project with no finish
   date.
6. A plan that the page can read, with anything in it, is never replaced without the user's saying so.
7. Carrying forward with no corrections, however often, changes no finish date, no shortfall, and no
   minute of any cell that stays.
8. Correcting one project changes no other project's finish or shortfall.
9. A project is cleared only if it's an old launch that the form listed, and was ticked at saving.
These hold of the work that's left after a carry too. The rest are as follows.

**Time and work**

- A cell is 2.5 days, and ends on a Wednesday or a Friday. A plan runs for 1 to 52 weeks.
- The clock never changes a saved plan or its forecast. Until the plan is carried forward, half weeks
  that have passed count like any others, and Fill the gap may paint them.
- A line marks the end of today, by the device's date, if it's in one of the grid's weeks. Like a
  target, a weekend lies at the end of Friday. It passes behind the cells' labels. The notice counts
  weeks from Monday to Monday.
- A stage opens in the half week *after* the one before it ends. A stage of 0 days is skipped.
- Up to three projects share a cell equally. Each after the first takes 20% off every share, even
  if its own share is wasted.
- A newcomer is anyone who isn't marked as knowing the project. They start at 40% of full pace, and
  reach it after two full weeks of work on that project. Waiting teaches them nothing.
- More paint may lose a launch its date. An extra designer ends design sooner, so a newcomer who
  designs and then tests has less practice, and may test too slowly.
- Time is counted in whole minutes, with 480 to a day and 1,200 to a cell. Days of work, shares and
  switching all come out exact. What a newcomer gets done in each share is rounded down to a minute,
  and the fraction that's lost counts as learning.
- Days and hours are shown to the nearest tenth, and only no time at all is shown as 0. Work that's
  left, which includes a project's days of work, is rounded up to a tenth of a day instead. A figure
  that's saved as it was shown, in either form, keeps its exact minutes.
- One cell can be partly productive, partly overhead and partly wasted. Time is wasted when it waits
  on earlier work (hatched), or when the work that's left takes other skills or isn't enough to use
  it (dotted). In a stage's last half week, the rows nearer the top get the credit.
- A shortfall is all the work that's left at the end of the grid, so it includes later stages that
  are painted but never open.
- Time off isn't paint, and projects don't paint over it. Early and late are in calendar days.
- On the screen every week has its date. In print, where they don't all fit, weeks are dated at even
  steps from the first, alike over the grid and the charts. A last date that would run past the end
  is left out, so none is ever cut short. A printed target's date is on the side that has more room.

**What holds up a launch**

The page tries one more experienced, always free person in each skill.

- A project that finishes is held up by the skill in which they'd save the most time. Ties go to the
  longer stage, and then to the earlier. Help that would delay the launch, by cutting short a
  newcomer's practice, counts as saving nothing.
- A project with no finish date is held up by the skill in which they'd leave the least work undone,
  in exact minutes. If several would finish it, the soonest wins, and any other tie goes to the
  later stage. A line says when it would then finish, or how short it would still be.
- If no extra person would leave less undone than now, there's no such line, and it's held up by the
  stage where it stops. If the plan ends before that stage can start, it's held up by whatever holds
  up the stages before that one.
- Whichever skill is blamed, a project with no finish date shows the days left in each stage, or
  else that the plan ends before the stage where it stops can start.

**Changing the plan**

- Fill the gap adds people only to the stage where the work stops. It doesn't hurry an earlier stage
  that already finishes, even if that would make room, or is the one that's blamed.
- It prefers someone who knows the project, and after that whoever has the most time on it: their
  carried practice, plus 2.5 days for each of their cells that has the project, split or whole. Ties
  go to the upper row.
- Free wasted cells keeps any cell, split or whole, that has time waiting on earlier work for a
  project with no finish date. Such a cell stays hatched, and the ledger counts it as wasted. The
  button counts only what it will erase, and is hidden if that's nothing. Its message says how many
  wholly wasted cells it kept.
- Paint and time off move with the start. Shortening the calendar drops those past its end, and the
  form warns of both. Targets, launches and remembered finishes keep their dates.
- Starting an empty plan, starting from the sample and opening a file ask first, unless the present
  plan has neither people nor projects, or is the same as the new one. A damaged file is refused
  with no question.
- The question counts the present plan's people and projects, and gives Undo's limit. Replace is one
  step to undo, and Download saves the present plan and leaves the question open. Cancel has the
  focus at first, and like Escape it changes nothing. If another tab changes the plan, the question
  closes and nothing is replaced.

**Presses that don't paint**

- A press that begins while a dialog, the Plan menu or Assumptions is open paints nothing, and
  doesn't work Fill the gap or Free wasted cells. Assumptions lets it through to any other button.
- Once a click or a tap has closed one of those, or a toast, a press **within half a second and 30
  pixels** of it is taken for the second half of a double click, and does nothing. So a slower double
  click counts as two clicks, and a deliberate one that's so quick and so near has to be repeated.
- A finger or a pen that lands **within a fifth of a second** of any scrolling paints nothing, however
  long it stays down. That includes a deliberate tap that's so quick, and scrolling that the page did
  itself. A mouse doesn't have to wait.
- Space and Enter paint when they go down, and not again while they're held.

**Carrying forward**

- The date stands for its week, which has to be after the plan's first, and may be past its end. The
  form opens on this week, or on the plan's second if that's later.
- For each project that hasn't launched, the form has the days that the forecast leaves in each stage
  as that week begins, and the finish or shortfall that they'd give. Each can be corrected, from 0 to
  9999 days in tenths. A blank is refused, so that a slip can't launch a project.
- While the form is open, figures and ticks belong to the week that they were entered for, and come
  back with it by any route. A figure that was invalid comes back blank. A week that's untouched has
  the forecast's figures, all ticked. Saving uses only the week that's shown, and closing the form
  forgets them all.
- Saving is one step to undo. The plan starts on that week's Monday and keeps its length, with free
  weeks at the end. Paint, time off and targets keep their dates. Holdups, the ledger, Fill the gap
  and Free wasted cells see only the new grid and the work that's left.
- Everyone keeps the practice that the forecast gave them in the weeks that left, whatever was
  corrected. It's kept as time worked, so it marks nobody as knowing a project, and later assumptions
  apply to it. A person's form lists any that they have on projects that they're new to. It goes when
  that person or project is removed.
- A project with nothing left has launched: on its forecast finish if that's in the weeks that left,
  and otherwise on the Friday before the new start. It has no holdup, and its paint is wasted as not
  needed. Only a launched project's form can be saved with no days, and giving it days reopens it.
- Each project remembers its finish, or its launch, from just before the latest carry and its
  corrections. While its finish differs from that, its lane says "Was Wed Apr 7" or "Had no finish
  date". A project that's added later has no such line.

**Clearing old launches**

- An old launch is a project that had launched when the form opened, at least 14 days before the
  Monday that the plan is carried to. One that launches in this carry isn't one.
- The form lists them in the order of their lanes, with their launch dates. Each week has its own
  list, which starts all ticked. With nothing to list, there's no heading.
- One that's still painted in the weeks that stay isn't listed or cleared, by rule 7: a project
  that shared a cell with it might then finish sooner. The form names it and says why it stays. It's
  listed once its paint has left the grid or been erased, and its own form can remove it at any time.
- Saving removes the ticked ones as their own forms would, in the carry's one step to undo. Cancel
  clears nothing, and the form's Download has every project.

## Known limits

- High-contrast mode shows no hatching, so productive and wasted cells look alike there.
- The brushes stay in view as the page scrolls, so with many projects they can cover a short screen.
- Shift splits cells only if it's held as a drag begins. Pressed later, or with Space, it doesn't.
- Fill the gap never takes a cell back, so it may paint one that turns out not to be needed.

## What's proved

These hold for every plan. They cover how the forecast and each change are worked out. They don't
cover how the page reads your clicks and typing, or shows, saves and undoes the result, all of which
is only tested.

**The forecast**

- A person's time is productive only if they have the skill for a stage that has work left, with
  none left in any earlier stage. Work goes down by just that time, and only in that stage.
- Such a person loses exactly the switching and learning time that the assumptions give. All the rest
  is productive, from the top row down, until the stage needs no more.
- Anyone else's time is all wasted: as waiting if they could do a later stage that has work left, as
  not needed if the project is finished, and otherwise as the wrong skill.
- Only a newcomer has learning time, and only a split cell has switching time.
- Each painted cell's productive, overhead and wasted minutes add up to exactly its half week, and
  are the same minutes that its projects' dates come from.
- A project has a finish just when its productive time covers all the days that it needs. The finish
  is the first half week that leaves nothing undone, and the shortfall is the need less that time.
- The skill that holds up each project is the one that the rules above give, ties included, and the
  time that one more person would save is exact. A skill whose stage never opens is never blamed.
- Every project has a holdup unless it has launched, which means that it needs no more work.
- If one more person with any skill would cut a shortfall, one with the blamed skill would cut it at
  least as much. The forecast then gives the exact finish or shortfall with that person, and
  otherwise gives none.
- Working out the forecast always ends, and never panics. No other code is proved free of panics.

**Changes to the plan**

- Free wasted cells erases just the painted cells that have no productive time, no overhead and no
  time waiting on a project with no finish date. Every project keeps its finish, and the same work
  left in every half week.
- Free wasted cells never changes a cell where someone is painted too early for a project with no
  finish date.
- Fill the gap changes only free cells, paints only the chosen project, and only where the person
  can do the stage that's then open. It moves no other project's work or finish.
- Fill the gap always ends. If the project is still short, nobody who could do the stage where it
  stops is free while that stage is open. People may still be free for an earlier stage.
- Among the people who are free in the same half week, Fill the gap picks by who knows the project,
  then by time on it, and then by the upper row. With no carried practice, time on it is just their
  number of cells. That it paints the one it picked, and no more than it needs, is only tested.
- A stroke applies its brush to every cell in its block, and changes nothing else. Only the eraser
  removes time off, and splitting never pushes a project out of a cell.
- Changing the calendar keeps every cell that still fits, and adds only free ones. A cell keeps its
  place in the grid, so its date moves with the start.
- Adding, editing or removing a person or a project, or changing the assumptions, keeps all the other
  paint, time off, practice, people and projects.
- The count of cells that a shorter calendar would drop is 0 just when no paint or time off would go.
- All paint and practice belong to a project that exists, and every row is as long as the calendar.
- The check before starting over or opening a file replaces a plan without asking only if it has no
  people and no projects. It doesn't protect a saved plan that can't be read: the page then shows
  the sample with a warning, and any change replaces what was saved.

**Carrying forward**

- A carry starts the plan on the chosen week's Monday. Each cell that stays keeps its date, the new
  ones are free, and the people, the assumptions and the targets are unchanged.
- Each project then needs just what the forecast left, and remembers its finish. One that the forecast
  had finished has launched on that date. Everyone has just the practice that the forecast gave them.
- Before any correction, every project has the same finish date or none, and the same shortfall in
  each stage. In every cell that stays, each minute is accounted for as it was. That holds of any
  plan, so it holds however often one is carried.
- A form's days of work are the exact minutes, rounded up to a tenth of a day. A figure that's saved
  as shown keeps its exact minutes, and any other becomes what was entered.
- Correcting a project changes no other project, nor its finish or shortfall, and nobody's paint or
  practice. If all three figures are as shown, it doesn't change that project either.
- A project can be cleared just if it had launched before the carry, at least 14 days before the new
  start, and has no paint in the new grid. These are listed in the order of their lanes.
- Clearing removes just the listed projects that are ticked, so never one that hadn't launched. Nobody
  then knows them or has practice on them, and the other projects keep their order.
- Clearing changes no cell or how its time is spent, no other project's finish or shortfall, and
  nobody's knowledge of another project or practice on it.

**Where the claims are**

They're in site/src/rules, starting from `predict` in forecast.stet, `carried_to` in carry.stet and
`clear_launches` in clearing.stet. The one about replacing a plan is on `propose`, in
site/src/views/replacement.stet, and rests on Stet's experimental model of a page.

Many compare the code with definition.stet, which defines the forecast from the plan alone and calls
none of that code. Nothing proves that the definition is what the brief meant, so it's the file to
read first. Some claims share short accessors with the code, such as `Work.at` and `Account.total`,
and suppose that sums of minutes don't overflow.

## What's only tested

- That each button and form calls the right function with the right values, and that its message
  describes the result. That includes the exact counts of cells painted, freed, kept or dropped, and
  the reason that Fill the gap gives for stopping short.
- That starting over and opening a file go through the check above, and all that the question does:
  its counts, its focus, its three buttons, and closing when another tab changes the plan.
- All that the form for carrying forward does: its first week, what it refuses, the finishes that it
  shows and the exact count of cells that leave. That includes showing the launches to clear and
  those that are still painted. That each week keeps its own figures and ticks, and that just those
  are saved, is compared with a model on generated routes among the weeks.
- That a project that's corrected to nothing launches on the Friday before the new start.
- When a lane shows its remembered finish, today's line and the notice, and that the clock changes
  no plan.
- That older plans open, and that a carried one outlasts a reload and a download.
- That where no extra person would cut a shortfall, one with the blamed skill wouldn't add to it.
- Which cells Fill the gap paints. On generated plans with no carried practice, it has to match a
  plain model.
- That the order of the people changes no date.
- The dates over the grid, how early or late a launch is, the totals by person and by project, and
  rounding for display.
- That closing something paints nothing. Each dialog, menu and panel is closed over the grid, with a
  mouse and with a finger, by both halves of a double click.
- That stopping a scroll paints nothing, in each direction. A test's page doesn't glide, so turns of
  the wheel stand in for that. Real flicks were tried in Chromium's emulation, but not on a phone.
- That Undo goes back just as far as the help and the question say.
- That printed dates are whole and over their own weeks, for 1 to 52 weeks at A4's widths.
- All that's drawn or handled, including undo and saving. Page tests compare the figures, textures
  and charts with a plan that was worked out by hand, in site/src/pages.tests. They also try
  interrupted drags, half-filled forms, damaged files and a second tab. That today's line passes
  behind the labels was checked only in pictures.

As a check on the definition, a separate, plain model in forecast.tests has to give the same
finishes, shortfalls, holdups and minutes in every cell, on generated plans and on the sample,
before and after a carry.

A plan that's read from the browser or a file is checked at run time, and refused if a number is out
of range, a row is the wrong length, an id is repeated, some paint or practice has no project, or a
project has both work left and a launch date, or neither. Older plans have a project's work in tenths
of a day, and are converted to minutes as they're read. An older page can't read a plan that this one
has saved, if it has any projects.

## The code

site/src/rules has the rules, with no vars or views, and their longer lemmas are in its proofs
folder. The state is in document.stet (the saved plan and its history), painter.stet (the brush and
the stroke), presses.stet (which presses may paint), dialogs.stet and today.stet. site/src/views
draws it.

It uses Stet's look, icons, avatars, dialogs, menus, toasts, tooltips, shortcuts, uploads, undo and,
for the ledger and the work that's left, data_table. These parts were left out:

- **data_table's grid** edits a record's fields as text, and these cells are painted and have to line
  up with the charts. The staffing grid uses just its rules for the cursor and for blocks.
- **sortable** draws only lists, and the order of the rows changes no date.
- **panes** would scroll the grid and the charts apart, and they share one time axis.
- **relative_time** counts from a moment, and the notice counts whole weeks from Monday to Monday.
- **combobox** would hide choices that fit in a few checkboxes.
