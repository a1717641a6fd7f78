# Catalyst Trial Constraint Builder

This page is for a catalyst team that has too many combinations to run. You say which settings may go
together, and it gives you a short list of trials in which every pair of settings that's still possible
appears. It also shows the pairs that your clauses rule out without saying so, and why.

It runs in the browser with no server. To start it, run `stet run --watch` in this folder, and open the
address that it prints. It's written in Stet, whose pages are experimental, and has been tried only in
Chromium.

## From settings to a bench sheet

The page opens on a sample study, whose chemistry is only an illustration. These steps make a smaller
one from nothing.

1. Choose **Study**, and then **New blank study**.
2. Use **Add factor** three times, to add Metal with the settings Pd, Pt and Ni, Support with Carbon,
   Alumina and Resin, and Temperature with 60 °C and 140 °C. The top of the page shows 18 combinations,
   and 9 trials to run.
3. Suppose that the resin can't take heat. Click **Add clause**, pick Resin under *If*, leave
   *Then* on **Forbid**, pick 140 °C under it, and save. Now 15 combinations are permitted.
4. Suppose that nickel needs heat. Add a clause with Ni under *If*, choose **Require one of**, pick
   140 °C, and save it. Now 12 are permitted, and the list says "8 trials cover the 18 pairs still to
   run. No list could be shorter."
5. Look at the map under **Pairs**, where each square has the number of a trial with that pair. The
   square for Ni + Resin is amber, since it's ruled out although neither clause mentions both. Pick it,
   and the page explains that 60 °C breaks C2 and 140 °C breaks C1.
6. Click **Download CSV** to get this bench sheet, or print the page.

   ```csv
   Trial,Metal,Support,Temperature,Status,Result
   1,Pd,Carbon,60 °C,to run,
   2,Pd,Alumina,140 °C,to run,
   3,Pt,Carbon,140 °C,to run,
   4,Pt,Alumina,60 °C,to run,
   5,Ni,Carbon,140 °C,to run,
   6,Pt,Resin,60 °C,to run,
   7,Pd,Resin,60 °C,to run,
   8,Ni,Alumina,140 °C,to run,
   ```

7. Tick trial 1 once you've run it, and type its result beside it. That leaves 7 trials to run, with
   3 of 18 pairs covered.

You can tick trials in any order. **Record a trial** takes one that wasn't on the list, and **Skip** sets
aside one that you'd rather not run. If you run several vials at once, **Add reactor** plans the trials
in batches, which you start and finish under the list. The browser keeps one study, and the Study menu
saves it to a file or opens another.

*Work begins* when you first download or print a sheet, complete or skip a trial, or start a batch.
Vials may have labels from then on, so the trials keep their numbers.

## What is proved

These rules must always hold. An *edit* is any change to a study, apart from undo, redo and opening
another study. The names in parentheses lead to the claims, in site/src/rules.

**The list**

- No proposed trial breaks a clause that's switched on, and each has one setting from every factor.
  Every pair in any permitted combination is in a completed, running or proposed trial. Both hold even
  if the saved list was edited by hand (`Plan.new`).
- No trial is proposed that's running or completed (`started_trials_are_not_proposed`).
- A pair counts as covered just when a completed trial has it, whatever the clauses now say. No edit
  takes it out of the count, unless it marks a trial as not run (`edits_keep_pairs_counted`). In "3 of
  18", the 18 are the pairs that have been run or still can be, each counted once (`Coverage.new`).
- "Any list needs at least N" is true, if no running trial fails (`no_list_is_shorter`). It counts trials
  and not batches, and there may be no list that short.

**Exclusions**

- The findings are exactly the pairs that are ruled out indirectly, and the map shows them so unless
  they've been run (`indirect_pairs_are_revealed`). An exclusion is direct if one clause makes it
  without mentioning a third factor.
- The clauses named for an exclusion are enough, and none is spare (`blame`). If several sets would do,
  the page names one. Each case in the explanation breaks the clause that it names, and no way of
  finishing the trial is left out (`exclusions_are_explained`). The search for those cases ends, and
  can't panic unless it runs out of stack (`dead_ends`).

**Numbers**

- Starting a batch, or completing or skipping a trial, begins the work. No edit takes that back, or
  forgets that there has been a sheet (`changed`).
- Once work has begun, no edit gives a trial's number to a different trial, even after the first has
  left the list (`changed`). Renaming a setting doesn't make a trial different.
- Once work has begun, no edit drops or renumbers a trial to run that's still permitted and fits the
  factors, apart from skipping it or choosing the shorter list (`permitted_trials_stay`).

**Batches**

- With a reactor, every trial to run is in exactly one planned batch, which isn't empty, fits the
  reactor and agrees on the shared factors (`trials_are_in_one_batch_each`).
- A batch starts only if its trials are exactly a planned batch of the newest saved study, and it gets
  the next name. It's finished only if it still has the trials that you were asked about (`changed`,
  `changed_as_seen`).
- A running trial keeps its number, settings and batch until you tick it, record it or finish its batch.
  It's then completed in that batch, unless you said that it failed (`running_trials_stay`). A failed
  one is listed under its number if it's still permitted and fits the factors (`changed`).

**Skips**

- Only a trial to run is skipped, and only when you ask. If you restore it, it's listed under its number
  provided that it's still permitted, and if you record it, it's completed under that number (`changed`).
  Skipping and restoring change no factor, clause, or completed or running trial
  (`skips_change_nothing_else`).
- Otherwise a permitted trial stays skipped while it fits the factors, unless it has a pair that nothing
  else could cover. That's a pair that's in no completed or running trial, and in no permitted
  combination that isn't skipped (`changed`, `skipped_trials_are_not_proposed`).
- A trial that has to go back keeps its number, and is marked "Was skipped"
  (`skipped_trials_come_back_marked`). The mark lasts just as long as the trial is listed or running,
  and no other trial gets one (`changed`).

**Your work**

- A ticked trial is recorded under the number that it had on the list, and a result goes to its own
  trial. No edit loses or alters the title, a completed trial, a result, a clause, a factor or the
  reactor, other than the one that it names (`changed`). Nor does it overwrite one of those that another
  tab has changed since you saw it (`changed_as_seen`). The one exception to both is that a deleted
  factor stops being shared in the reactor.
- No edit records, alters, takes back, starts, skips or restores a trial whose settings have been
  renamed since you saw them (`changed_as_seen`).
- It takes a yes in a dialog to mark a trial as not run, or to rename a setting that a completed or
  running trial uses. Once there has been a sheet, the same goes for a setting in any saved trial. A
  rename is refused if the number of such trials has changed since the question (app.stet, `renames`).
- Before a study is replaced, the page notices any completed trial, running trial or result that the
  incoming study doesn't have under that number (`losses`).
- The page makes a CSV only after it has recorded a sheet. It saves only by way of an edit, undo, redo,
  opening another study or dismissing an unreadable one (app.stet).
- Every study that's edited or read is checked, and one that passes has no repeated id, no trial twice,
  and no clause that names a missing setting (`check_study`). Many of the proofs rely on that. Reading a
  file's JSON drops and mends nothing, though it may reorder a trial's settings (`read_study`).

The proofs stop short in these places.

- Undo, redo and opening another study replace the whole study, so the rules about edits don't cover
  them. It is proved that undo can tell whether a completed trial would be lost, keeps used numbers
  used, and keeps the marks of the version that it brings back (`completed_missing_from`, `in_place_of`).
- No proof says that an edit is accepted or, apart from `dead_ends`, that a call doesn't panic.
- No proof says that the views pass these functions the right values, or draw their answers. The claims
  in site/src/app.stet rest on Stet's experimental model of a page.

## What is only tested

Everything under "The other rules" is only tested, unless it's listed above. So are these parts of the
rules above.

- It's only tested that settings are compared rightly by name, between two tabs or two studies
  (`are_named_alike`, `is_copy`), and that each dialog and field passes on what you saw.
- It's only tested that a sheet begins the work, that printing counts as a sheet, and that the page and
  the CSV show the numbers, batches and marks that the study has.
- It's only tested that the list is short and takes few batches. The search is greedy, with several
  seeded attempts, and needn't find the best list.

promises.tests makes every kind of edit at random, and compares the study with a notebook, which shows
that fair edits are accepted. The page tests read back what the page shows, and test/real_pages.py
reads Chromium's PDFs, apart from the map's turned names. The line between two vials has only been
looked at, and the CSV hasn't been opened in a spreadsheet.

## The other rules

### Settings and clauses

- A study has at most 6 factors, 10 settings in each, and 5,000 combinations.
- Several picks from one factor mean "or". Under *If*, picks from several factors mean "and". *Then*
  takes one factor, so a pick from another replaces the others. The dialog shows what a clause would
  rule out, and a saved clause says how much it forbids and can be switched off.
- A setting that a clause or a completed or running trial uses can be renamed, but not removed. To stop
  using it, forbid it with a clause that has no *If*. Add a different substance as a new setting.
- Where two factors have a setting of the same name, the factor comes first, as in "Pressure High",
  unless a heading or a sentence already names it. The CSV has the names alone. Names that differ only
  in case are different, as Co and CO are.

### The list and its numbers

- Until work begins, a change to what's permitted or to the reactor gets a fresh list, numbered from 1.
  A fresh list aims for the fewest batches, and then the fewest trials.
- After that, a trial stays even if others cover its pairs. One is added only for a pair that no listed,
  running or completed trial has, with an unused number and no regard for the reactor. When every
  possible pair has been run or is running, any trials left are called optional.
- A shorter list is offered when it saves batches, or saves trials in as many batches, and the offer
  gives both differences. A trial that stays on it keeps its number, as does one that you mark as not run.
- A number that has been on a sheet never goes to a different trial, through reloads, files and undo,
  unless you open another study or copy. That brings its own numbers, and uses up none of this one's.
- A completed or running trial that a later clause forbids stays, with a badge such as "Breaks C7". A
  completed one's pairs stay in both halves of "3 of 18", so the total can exceed the pairs still
  possible. Either kind also keeps its pairs when a factor is added.
- A combination can be recorded once, in whatever order a file has its settings, so replicates go in
  its result.
- "New pairs" counts those that no earlier trial has, with completed and running trials taken first.
- A factor's column sorts in the order that you gave its settings, followed by "not recorded", or in the
  reverse of that. Ties always go by rising trial number.
- Each trial is shown whole, with all of its result, at any width.

### Skipping

- A skipped trial leaves the list and its planned batch, and the page plans around it, in the shorter
  list too. It's shown under the list, and counts neither as to run nor as covered.
- Covering every pair outranks a skip. So Skip is refused, with the pair named, if nothing else could
  cover one of the trial's pairs, which is always so in a study with two factors.
- If a later edit leaves a pair to skipped trials alone, no more of them go back than have to. The
  clause dialog gives no warning, but a notice in that tab says so until you dismiss it or reload. The
  trial shows "Was skipped" in the list and in its batch, even after a failed vial. Switching the clause
  off doesn't skip it again, though undo does.
- A skip outlasts a clause that forbids its trial, which then has the "Breaks" badge, and Restore only
  forgets the skip. A skip is also forgotten when its trial no longer fits the factors. Restoring a
  trial leaves on the list any that were added in its place.
- Nothing remembers a skip or a mark that has ended. So a skipped trial has no mark if you record it and
  then mark it as not run. Nor has one that stopped fitting the factors, or a marked one that left the
  list, if its settings are later proposed under a new number.

### The reactor

- A reactor has 2 to 96 vials, and any factors that all the vials of a batch must share. Once work has
  begun, changing it only regroups the list.
- Trials that agree on the shared factors fill one planned batch after another, in number order. Batches
  go in your order of settings, by the first shared factor and then the next.
- Started batches are named B1, B2 and so on, and several may run at once. Each is headed by the settings
  that its trials have in common, among the factors that the reactor shares now.
- A running trial counts neither as to run nor as covered. Its pairs stay "planned" on the map, but
  aren't among those "still to run", and one that a clause now rules out counts only once it's completed.
- Finishing a batch asks which vials failed, and completes the rest. If a failed trial can't go back on
  the list, others are added for its pairs. The batch's name stays used even if every vial failed.
- Ticking or recording a running trial completes it alone. A completed trial shows its batch until it's
  marked as not run.

### The CSV and paper

- A trial's status in the CSV is "to run", "running", "completed" or "skipped", followed by "(was
  skipped)" if it has the mark. If there's a reactor or a batch has been started, a last column holds
  its batch, such as "B1" or "planned 1". A skipped trial has none.
- The CSV puts a ' before names such as -20 °C and E1, and text such as 3:1, 3-4 or 007, so that a
  spreadsheet doesn't turn them into formulas, times, dates or numbers. Excel shows the '. Plain numbers
  and percentages have none.
- The printed page has the list, the skipped trials and the batches, with a line between vials. It fits
  the paper's width, nothing covers anything else, and each sheet repeats the list's column headings. An
  open dialog isn't printed. Opening the print preview counts as printing.

### Undo, saving and other tabs

- Ctrl+Z and Ctrl+Shift+Z undo and redo one edit at a time, and say so if they take back a completed
  trial. They don't go back past a reload, another tab's change or the study's first sheet.
- In a study that has had no sheet, undoing the first tick, skip or batch takes back the start of work,
  which frees every number. Marking every trial as not run, or restoring every skipped one, doesn't.
- In a field, those keys change that field's text at most, and leave the cursor there. In a dialog, they
  change nothing behind it.
- A title or a result is saved at Enter, or when you leave its field or the tab. Apart from what you're
  still typing, the page shows the study's own text. The browser asks before you leave with typing in
  hand, a dialog partly filled in, or changes that it couldn't store.
- Two tabs' edits to different things are both saved. If they edit the same thing, the first to save
  wins and the other is told. A refused title or result is quoted in a notice until you dismiss it. A
  clause is refused if its settings were renamed unseen, and a study that changed unseen isn't replaced.
- Replacing a study merges nothing. The question counts the completed trials, running trials and results
  that would be lost, but not the skips. A trial is kept only if the incoming study has it at least as
  far along, with the same number and the same setting names for each factor. A result is kept only if
  it has the same text there. A blank result or a renamed factor is no loss.
- Each saved study that can't be read is offered as a download, with its text unchanged, until you
  dismiss it, which deletes that text.
- The numbers, the reactor, the batches, the skips and the marks are all saved with the study. Files
  that earlier versions of the page saved still open.

## Known limits

- Undoing the start of a batch frees its name, so B1 can go to other vials after it has been on a sheet.
- A trial that has left the list is recorded under a new number, which won't match its vial's label.
- A completed trial can't be given a setting for a factor that's added later, even if it had one. So
  more trials are listed for that factor's pairs.
- The map cuts long names short, so "Activated carbon (Norit)" and "Activated carbon (Darco)" look alike
  there. Each square's tip has the whole names.
- The CSV puts no ' before "Mar-1", "Sep 2", "5 AM" or "1.10", which a spreadsheet may alter.
- Chromium keeps one history of typing for the whole page. So Ctrl+Z in a field goes back only as far as
  the latest typing in another field.
- In a browser that lacks `field-sizing`, a long result scrolls in its field.
- With 5,000 combinations and 1,200 completed trials, an edit takes up to about a second.

## The code

    stet prove          # proves the claims
    stet test           # runs the tests, some of them in Chromium
    stet test --scripts # also prints real pages, which takes Python 3.10 or later
    stet release        # writes the site to site/dist

- site/src/rules has no vars or views. Start at `changed` in changes.stet, which makes every edit.
  listing.stet and greedy.stet suggest the trials, and `Plan.new` has the last word on any list.
- Spec functions such as those in change_specs.stet, the notebook in promises.tests, and `is_allowed` in
  trial_list.tests look like copies of the code that they check. Keep them apart from it.
- site/src/state.stet holds the open study, and site/src/views draws it.
- A rule's or a view's tests are beside it. Those that cross several views are in site/src, with a file
  for each subject, and their helpers are in site/src/helpers.

The page uses Stet's look, data table, sortable list, undo history, dialogs, menus, toasts, tooltips,
shortcuts and icons. It leaves these parts, for these reasons.

- The data table doesn't suit the pair map, which is a staircase of blocks, or the skipped trials, which
  are few. Neither has rows to sort.
- The data table's cards give each setting a line, so a phone would show under three trials at once. Its
  groups don't suit batches, which have buttons, and a grouped table draws only the rows in view.
- MultiSelect ends an entry at a comma, and chemists write "1,4-dioxane". A clause's settings all fit as
  buttons.
- Tabs and panes would keep a clause apart from what it does to the map.
- Uploads aren't needed, since the one file that's opened is read on the spot.
