# Catalyst Trial Constraint Builder

A page for a catalyst team that has too many combinations to run. You say which settings may go
together, and it gives you a short list of trials in which every pair of settings that's still
possible appears. It also shows the pairs that your clauses rule out without saying so, and why.

It runs in the browser with no server, and is written in Stet, whose pages are experimental. It has
been tried only in Chromium.

    stet run --watch    # serves it
    stet prove          # proves its claims
    stet test           # runs its tests, some of them in Chromium
    stet release        # writes the site to site/dist

## Using it

The page opens on an example, whose chemistry is only an illustration. **Study → New blank study**
starts your own.

1. **Settings.** Add factors such as Metal, each with settings such as Pd and Pt.
2. **Clauses.** Pick settings under *If*, and those to forbid or require under *Then*. Several picks
   from one factor mean "or", and picks from several factors mean "and". The dialog shows what the
   clause would rule out before you save it. Switch a clause off to see what it costs you.
3. **Pairs.** The map has a square for each pair, with the number of a trial that has it. An amber
   square is ruled out indirectly. Pick it to see the clauses involved, and which of them each way
   of finishing the trial would break.
4. **Trials.** Tick trials off in any order, and note their results. **Record a trial** takes one
   that wasn't on the list. **Download CSV** gives a sheet for the bench.

The browser keeps one study, and the Study menu saves it to a file or opens another. Ctrl+Z and
Ctrl+Shift+Z undo and redo, until the page is reloaded or another tab changes the study.

## The rules that it keeps

These are proved for every study. The claims are in site/src/rules.

- **No proposed trial breaks a clause** that's switched on, and each has one setting from every
  factor. That holds even if the saved list was edited by hand (`Plan.new`, `Clause.is_broken_by`).
- **Every pair of settings in any permitted combination is in a trial,** either a completed one or a
  proposed one (`Plan.new`).
- **Completed trials are never dropped from the coverage count.** A pair counts as covered just when
  a completed trial has it, whatever the clauses now say (`Coverage.new`). No edit removes a
  completed trial or changes which settings it has, apart from marking that very trial as not run
  (`changed`). Every edit is also checked, and refused if it would remove one of those settings.
  Undo, redo and opening another study replace the whole study, and aren't covered by this.
- **The clauses named for an indirect exclusion are enough, and none is spare.** Together they
  forbid each of the pair's combinations, and without any one of them, one would get through
  (`needed_clauses`). Gathering those combinations is only tested. If several sets of clauses would
  do, the page names one.

These are only tested:

- That the list is short. The search is greedy, with several seeded attempts, and needn't find the
  shortest list. The lower bound that the page shows is tested too, and can't always be reached.
- Telling direct exclusions from indirect ones, the case-by-case explanations, the forecast in the
  clause dialog, and turning your picks into a clause.
- That no pair is counted twice, trial numbers, which edits are accepted, saving, files, undo, two
  tabs at once, and all that the page draws.

The print styles haven't been tested.

## Decisions where the brief is silent

- A completed trial that a later clause forbids stays on the list with a "Breaks C7" badge. Its pairs
  stay in both halves of "12 of 78", so that total can be more than the pairs still possible.
- A setting that a clause or a completed trial uses can be renamed, but not removed. To stop using
  it, forbid it with a clause that has no *If*.
- A trial that was completed before a factor was added keeps the pairs that it had.
- Until a trial is completed, a change to what's permitted gets a fresh list, numbered from 1. After
  that the list is only mended: trials keep their numbers, and new ones get unused numbers. If a
  fresh list would be shorter, the page offers it.
- A combination can be recorded once, so replicates go in its result.
- Names that differ only in case are different, as Co and CO are.
- A study has at most 6 factors, 10 settings in each, and 5,000 combinations.

## The code

- site/src/rules has no vars or views. greedy.stet suggests trials, and plan.stet has the last word.
- site/src/state.stet holds the open study, and site/src/views draws it.

The page uses Stet's look, data table, sortable list, undo history, dialogs, menus, toasts, tooltips,
shortcuts and icons. It leaves these:

- **The data table, for the pair map,** which is a staircase of blocks with no rows to sort or filter.
- **MultiSelect.** A comma ends each entry there, and chemists write "1,4-dioxane". A clause has so
  few settings to pick from that they all fit as buttons.
- **Tabs and panes,** since a clause and what it does to the map should be seen together, on a page
  that scrolls as one.
- **Uploads,** since the one file that's opened is chosen from a menu item and read on the spot, with
  nothing to send.
