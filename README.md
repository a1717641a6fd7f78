# Catalyst Trial Constraint Builder

A page for a catalyst team that has too many combinations to run. You say which settings may go
together, and it gives you a short list of trials in which every pair of settings that's still
possible appears. It also shows the pairs that your clauses rule out without saying so, and why.

It runs in the browser with no server, and is written in Stet, whose pages are experimental. It has
been tried only in Chromium.

    stet run --watch    # serves it
    stet prove          # proves its claims
    stet test           # runs its tests, some of them in Chromium
    stet test --scripts # also prints real pages, which takes Python 3.10 or later
    stet release        # writes the site to site/dist

## Using it

The page opens on an example, whose chemistry is only an illustration. **Study → New blank study**
starts your own.

1. **Settings.** Add factors such as Metal, each with settings such as Pd and Pt.
2. **Clauses.** Pick settings under *If*, and those to forbid or require under *Then*. Several picks
   from one factor mean "or". Under *If*, picks from several factors mean "and". *Then* takes settings
   from one factor only, so a pick from another replaces them. The dialog shows what the clause would
   rule out before you save it. Switch a clause off to see what it costs you.
3. **Pairs.** The map has a square for each pair, with the number of a trial that has it. An amber
   square is ruled out indirectly. Pick it to see the clauses involved, and which of them each way
   of finishing the trial would break.
4. **Trials.** Tick trials off in any order, and note their results. **Record a trial** takes one
   that wasn't on the list. **Download CSV** gives a sheet for the bench. Each trial is shown whole,
   with all of its result, at any width. **Skip** sets aside one that you'd rather not run.
5. **Batches.** If you run several vials at once, set up the **Reactor**. The trials are then planned
   in batches, which you start and finish under the list.

The browser keeps one study, and the Study menu saves it to a file or opens another. Ctrl+Z and
Ctrl+Shift+Z undo and redo, until the page is reloaded, another tab changes the study, or its first
sheet is downloaded or printed. In a field, those keys change that field's text at most, and leave the
cursor there. In a dialog, they change nothing behind it. Apart from text that you're still typing, the
title and the results on screen and on paper are the study's.

Where two factors have a setting of the same name, the factor comes first, as in "Pressure High",
wherever no heading or sentence already names it. That includes notices, dialogs, and the list when the
window is too narrow for columns. The CSV has the names alone.

### The bench sheet

- **Work begins** when a trial is first completed or skipped, a batch is started, the CSV is
  downloaded or the page is printed. Until then, a change to what's permitted or to the reactor gets a
  fresh list, numbered from 1. After that, trials keep their numbers and new ones get unused numbers,
  through reloads and in a saved file.
- **A number that has been on a sheet never goes to a different trial,** unless you open another
  study or copy, which brings its own numbers. So undo doesn't go back past a study's first sheet.
  Marking every trial as not run, or restoring every skipped one, leaves work begun. Only undoing the
  first completed trial, skip or batch, in a study that has had no sheet, goes back to fresh lists.
- **Once work has begun, a permitted trial stays on the list,** even if others cover its pairs. It
  leaves if a clause forbids it, it no longer fits the factors, or you skip it, undo or choose the
  shorter list, which is offered whenever one is found. A trial is added only for a pair that no
  listed, running or completed trial has. When every possible pair has been run or is running, any
  trials left are called optional.
- **On paper, nothing covers anything else,** however many pages the list takes. Its column headings
  are repeated on each, and an open dialog isn't printed.
- **A factor's column sorts in the order that you gave its settings,** followed by "not recorded".
  Ties go by trial number.
- **The CSV puts a ' before names such as -20 °C and E1,** and text such as 3:1, 3-4 or 007, so that
  a spreadsheet doesn't turn them into formulas, times, dates or numbers. Excel shows the '. Plain
  numbers and percentages have none.

### Skipping a trial

- **Skip** takes a trial to run off the list and out of its planned batch, and the page plans around
  it, in the shorter list too. A running or completed trial can't be skipped. A skip isn't a clause,
  so what's permitted and what's ruled out stay as they are.
- **Skipped trials are shown under the list,** on paper too, and count neither as to run nor as
  covered. The CSV gives them the status "skipped" and no batch. They're saved with the study.
- **Restore** puts one back on the list under its number. If a clause now forbids it, it has the
  "Breaks" badge, and Restore only forgets the skip. A skip is also forgotten when its trial no longer
  fits the factors. Recording a skipped trial completes it under its number.
- **Skipping and restoring are one undo step each,** and never change a completed or running trial.
  A skipped trial's number never goes to a different trial, unless you undo back to before work began.
- **Every possible pair still has to be in a trial, and that outranks a skip.** Skip is refused, with
  the pair named, if the trial has a pair that no completed or running trial has, nor any other
  permitted combination that isn't skipped. So in a study with two factors, it's always refused. If a
  later edit, such as a new clause, leaves a pair to skipped trials alone, one of them goes back on the
  list under its number, and a notice in that tab says so until it's dismissed or you reload.
- **A skipped trial that has had to go back is marked "Was skipped",** in the list and in its batch, on
  paper too. Its status in the CSV is "to run (was skipped)" or "running (was skipped)". The mark is
  saved with the study, and lasts until the trial is completed, skipped again or otherwise dropped, so
  a failed vial keeps it. Restore gives no mark, and older files have none.

### The reactor

- **A study may have a reactor,** with 2 to 96 vials and the factors that all vials in a batch share,
  which may be none. It's saved with the study, and a deleted factor stops being shared. Once work has
  begun, changing it only regroups the list.
- **Trials to run that agree on the shared factors fill planned batches** in number order. Batches go
  in your order of settings, by the first shared factor and then the next. A line parts each vial from
  the next, on paper too.
- **A fresh list aims for the fewest batches, and then the fewest trials.** The shorter list is offered
  when it saves batches, or saves trials in as many batches, and the offer gives both differences.
- **Starting a batch** names it B1, B2 and so on, and its trials are then running. Several may run at
  once. If another tab has changed which trials are in it, nothing starts.
- **A running trial** isn't counted as to run or as covered, but no trial is added for its pairs. It
  keeps its number, settings and batch until you finish or complete it, undo, or open another study.
  If a clause now forbids it, it gets the "Breaks" badge. Edits to factors treat it as completed.
- **Finishing a batch** asks which vials failed, and completes the rest. A failed trial goes back to
  the list under its number, if it's still permitted and fits the factors. Otherwise it leaves, and
  trials are added for its pairs. Ticking or recording a running trial completes it alone. A completed
  trial shows its batch until it's marked as not run. Starting and finishing are one undo step each.
- **The CSV has a last column, Batch,** if there's a reactor or a batch has been started. It holds "B1"
  or "planned 1" and so on, and a status may be "running".

### Before work is lost

- **Replacing a study** with a file, a blank study or the example merges nothing. The question counts
  the completed trials and results that the incoming study lacks. It lacks a trial unless it has a
  completed one with the same number and setting names, and a result unless that trial has the same
  text. Blank results don't count. It also counts the running trials that the incoming study has
  neither running nor completed.
- **Renaming a setting that a completed or running trial uses** asks first, since those trials will
  count for the new name. Once there has been a sheet, so does renaming one that a trial to run or
  a skipped trial uses. A different substance should be added as a new setting.
- **A saved study that can't be read** is offered as a download, with its text unchanged, until you
  dismiss it.

## The rules that it keeps

### Proved

An *edit* here is any change to a study, apart from undo, redo and opening another study. The names in
parentheses lead to the claims, in site/src/rules.

Many of the rules need a well-formed study: no id is repeated, no trial is there twice, and clauses name
real settings. That's checked whenever a study is edited or read, and the check is proved to be enough
(`check_study`). Once a file's JSON is decoded, nothing in it is dropped or mended, though a trial's
settings may be put in another order (`read_study`).

- **No proposed trial breaks a clause** that's switched on, and each has one setting from every
  factor. That holds even if the saved list was edited by hand (`Plan.new`, `Clause.is_broken_by`).
- **Every pair of settings in any permitted combination is in a trial,** whether completed, running
  or proposed (`Plan.new`). No trial is proposed that's running or completed
  (`started_trials_are_not_proposed`).
- **With a reactor, every trial to run is in exactly one planned batch,** which isn't empty, fits the
  reactor and agrees on the shared factors (`trials_are_in_one_batch_each`). The batches' order, and
  that each is filled before the next, are only tested.
- **No edit changes a running trial's number, settings or batch,** other than ticking or recording it,
  or finishing its batch. It's then completed in that batch, unless you said that it failed
  (`running_trials_stay`). A failed one is listed under its number if it's still permitted and fits
  the factors (`changed`).
- **A batch starts only if the trials that you chose are exactly a planned batch** of the newest saved
  study, and their settings have the names that you saw. It gets the next name. A batch is finished
  only if it has the trials that you were asked about (`changed`, `changed_as_seen`).
- **Skipping or restoring changes no completed or running trial,** nor any factor or clause
  (`skips_change_nothing_else`). Only a trial to run is skipped, and only when you ask. A restored one
  is listed under its number if it's still permitted, and a recorded one is completed under it
  (`changed`).
- **No edit gives a skipped trial's number to a different trial,** even after the skip has ended
  (`changed`).
- **A skipped trial is proposed only if it has a pair that nothing else could cover:** no completed or
  running trial, and no permitted combination that isn't skipped (`skipped_trials_are_not_proposed`).
  It's only tested that a notice then says so, and that no more come back than have to.
- **No edit but Restore puts a skipped trial back on the list without its mark**
  (`skipped_trials_come_back_marked`). It keeps its number, the mark lasts just as long as the trial is
  listed or running, and no other trial gets one (`changed`). That the list, the batches and the CSV
  show the mark is only tested.
- **A permitted trial stays skipped** until you restore or record it, it no longer fits the factors, or
  it has such a pair (`changed`). That a skip outlasts a clause which forbids its trial is only tested.
- **What you enter is what the study holds.** Ticking a trial records it under the number that it had
  on the list, and a result goes to its own trial. No edit loses or alters the title, a completed
  trial, a result, a clause, a factor or the reactor, other than the one that it names. Deleting a
  factor also stops it being shared (`changed`).
- **No edit overwrites what another tab has changed since you saw it,** whether that's the title, a
  completed trial, a result, a clause, a factor or the reactor. Deleting a factor still stops it being
  shared. Nor does an edit record, alter, take back, skip or restore a trial whose settings now have
  other names (`changed_as_seen`). That each dialog and field passes on what you saw is only tested.
- **Completed trials are never dropped from the coverage count.** A pair counts as covered just when
  a completed trial has it, whatever the clauses now say. A pair that counted before an edit counts
  after it, unless the edit marks a trial as not run (promises.stet).
- **"12 of 78" counts each real pair once.** The 78 are the pairs that have been run or still can be
  (`all_pairs`, `Coverage.new`).
- **"Any list needs at least N" is true,** and so a list of N trials can't be made shorter
  (`no_list_is_shorter`). That's about trials and not batches, and takes it that no running trial
  fails. There may be no list as short as N.
- **The findings are exactly the pairs that are ruled out indirectly,** and those that haven't been
  run are exactly the ones marked so for the map (`indirect_pairs_are_revealed`). An exclusion is
  direct if one clause makes it without mentioning a third factor.
- **The clauses named for an exclusion are enough, and none is spare.** Together they forbid each of
  the pair's combinations, and without any one of them, one would get through (`blame`). If several
  sets of clauses would do, the page names one.
- **Every exclusion has a case-by-case explanation.** Each case does break the clause that it names,
  and no way of finishing the trial is left out. The search ends, and can't panic unless it runs out
  of stack (`dead_ends`, `exclusions_are_explained`).
- **Once work has begun, no edit gives a trial's number to a different trial,** even after the first
  has left the list (`changed`, `Study.numbered`). Renaming a setting doesn't make a trial different.
- **Once work has begun, no edit drops or renumbers a trial to run that's still permitted,** apart from
  skipping that trial or choosing the shorter list (`permitted_trials_stay`). That a trial which you
  mark as not run goes back on the list under its number is only tested.
- **Starting a batch, or completing or skipping a trial, begins the work,** and no edit takes that back.
  Nor does any forget that there has been a sheet (`changed`).
- **Before a study is replaced, lost work is noticed by its trial number.** That's a completed trial
  whose number isn't completed in the incoming study, a running one whose number is neither running nor
  completed there, or a result that isn't there under its number (`losses`). The counts in the question
  are only tested.
- **An edit marks a trial as not run, or renames a setting that a completed or running trial uses, only
  after a yes in a dialog.** Once there has been a sheet, the same goes for a setting in the saved
  trials to run or skipped. A rename is refused if the number of such trials has changed since the
  question (`renames`, `changed_as_seen`).
- **The page makes a CSV only after it has recorded a sheet,** and it saves only by way of an edit,
  undo, redo, opening another study or dismissing one that couldn't be read. These claims, and those
  about a yes, are in site/src/app.stet, and rest on Stet's experimental model of a page.

### Where the proofs stop

- Undo, redo and opening another study replace the whole study, so the rules about edits don't cover
  them. Undo can take back a completed trial without asking. Undoing back to before work began frees
  every number, even a skipped trial's. Some parts of undo are proved: telling whether a completed trial
  would be lost (`completed_missing_from`), keeping used numbers used, and keeping the marks of the
  version that it brings back (`restored_over`).
- Comparing settings by name, between two tabs or two studies, is only tested (`are_named_alike`,
  `is_copy`). So is counting a sheet as the start of work (`Study.has_begun`).
- No proof says that an edit is accepted, or, apart from `dead_ends`, that a call doesn't panic.
- No proof says that state.stet and the views pass these functions the right values, or draw their
  answers. The view of an explanation checks at run time that it was given one.

### Only tested

- Which edits are accepted, that a trial which stays on the shorter list keeps its number, that each
  added trial has a pair of its own, and that numbers aren't reused across undo. promises.tests makes
  every kind of edit at random, on up to six factors, and compares the study with a notebook.
- That printing records a sheet, that undo stops at the first one, and that a look at another study
  uses up none of this one's numbers.
- That a trial keeps its number if a file has its settings in another order.
- That the list is short, and takes few batches. The search is greedy, with several seeded attempts,
  and needn't find the best list. When the shorter list is offered, and what it's said to save.
- That a setting has its factor in front just where its name is shared and nothing else names the factor.
- The forecast in the clause dialog, turning your picks into a clause, what each clause is said to
  forbid, and the "New pairs" column.
- That two tabs' edits to different things are both saved, that a clause is refused if its settings
  were renamed unseen, and that a study isn't replaced if another tab has changed it meanwhile.
- That the undo keys in one field never change another, or anything behind a dialog, and that the title
  and the results on show are the study's.
- Saving, leaving with work in hand, files, the CSV, undo and redo, the offer of an unreadable study,
  the words of each question, sorting, and all that the page draws, including that each trial shows
  whole. The room between two vials is tested, but the line there has only been looked at. A result's
  field grows by `field-sizing`, so in an older browser it scrolls down instead.
- That the page fits the width of the paper, and that no text is covered on real pages, which
  test/real_pages.py reads back from Chromium's PDFs. It doesn't read the map's turned labels. The CSV
  hasn't been tried in a spreadsheet.

## Decisions where the brief is silent

- A completed trial that a later clause forbids stays on the list with a "Breaks C7" badge. Its pairs
  stay in both halves of "12 of 78", so that total can be more than the pairs still possible.
- A setting that a clause or a completed or running trial uses can be renamed, but not removed. To
  stop using it, forbid it with a clause that has no *If*.
- A trial that was completed before a factor was added keeps the pairs that it had.
- Undoing a start frees the batch's name, unlike a trial's number. A batch that has been finished keeps
  its name used, even if every vial failed.
- Once work has begun, trials that are added for missing pairs take no account of the reactor. If a
  fresh list would then save batches, it's offered.
- A running trial's pairs stay "planned" on the map, and aren't among the pairs "still to run" above
  the list. One that a clause now rules out joins "12 of 78" only if the trial is completed.
- A running batch is headed by the settings that its trials have in common, among the factors that
  the reactor shares now.
- A batch isn't finished if another tab has completed one of its trials since the question.
- Undoing a study's first skip takes back the start of work too, as undoing its first tick does. If
  there has been no sheet, the list may then be numbered afresh.
- Restoring a trial leaves on the list any that were added in its place. The shorter list is offered
  if a trial is then spare.
- A skipped trial that has had to go back on the list isn't skipped again if the clause is then switched
  off, though undo does bring the skip back.
- Once a skip or a mark has ended, nothing remembers it. So a skipped trial has no mark if it's recorded
  and then marked as not run. Nor has one that stopped fitting the factors, or a marked one that left
  the list, if its settings are later proposed under a new number.
- Skipped trials aren't counted in the question before a study is replaced.
- Opening the print preview counts as printing, since a page can't tell whether paper came out.
- When a study is replaced, Low heat with High pressure isn't taken for High heat with Low pressure,
  though their settings have the same names. A factor that's only been renamed loses nothing.
- Each unreadable text has an offer of its own, and dismissing it deletes that text.
- A column that's sorted backward begins with "not recorded", and its ties still go by rising number.
- Undo and redo say so when they take back a completed trial.
- If two tabs edit the same thing, the first to save wins, and the other is told. A title or a result
  that's refused is quoted in a notice, which stays until it's dismissed.
- A title or a result is saved at Enter, or when you leave its field or the tab. The browser asks
  before you leave with typing in hand, a dialog partly filled in, or changes that it couldn't store.
- Chromium keeps one history of typing for the whole page. So Ctrl+Z in a field goes back only as far as
  the latest typing in another field, and then does nothing.
- A combination can be recorded once, so replicates go in its result. The order in which a file lists
  a trial's settings never makes it a different trial.
- Names that differ only in case are different, as Co and CO are, so neither gets its factor in front.
- A study has at most 6 factors, 10 settings in each, and 5,000 combinations.

## The code

- site/src/rules has no vars or views. greedy.stet suggests trials, and plan.stet has the last word.
  batches.stet groups them, conflicts.stet decides between two tabs, and losses.stet finds what to
  warn of. The folder proofs has blame.stet's lemmas.
- site/src/state.stet holds the open study, unread.stet looks after those that couldn't be read, and
  site/src/views draws them.
- test/real_pages.py prints the built site, with test/paper to drive Chromium and read its PDFs.

The page uses Stet's look, data table, sortable list, undo history, dialogs, menus, toasts, tooltips,
shortcuts and icons. It leaves these:

- **The data table, for the pair map,** which is a staircase of blocks with no rows to sort or filter.
- **The data table's cards, and its groups for the batches.** A card gives each setting a line, so a
  phone shows under three trials at once, and the rows are restyled instead. A batch has buttons and
  nothing to sort, and a grouped table draws only the rows in view.
- **The data table, for skipped trials,** which are few and have nothing to sort. They're drawn as a
  batch's vials are.
- **MultiSelect.** A comma ends each entry there, and chemists write "1,4-dioxane". A clause has so
  few settings to pick from that they all fit as buttons.
- **Tabs and panes,** since a clause and what it does to the map should be seen together, on a page
  that scrolls as one.
- **Uploads,** since the one file that's opened is chosen from a menu item and read on the spot, with
  nothing to send.
