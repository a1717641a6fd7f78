# Reviews

## 2027-01-08, after "Skip a trial that I'd rather not run"

I drove the released page in Chromium, with real clicks and keys, at 1280 px and 390 px, and printed it
to PDF on A4 and Letter. I tried double clicks, undo and redo, a second tab, a reload, full storage, a
file cut short, replacing a study and getting it back, odd results in the CSV, and 5,000 combinations
with 80 clauses, where a skip, a tick or a clause took under half a second. I also compared 3,000 random
steps with a separate model of the clauses, pairs, figures, numbers, batches and skips, and found no
difference.

### Bug: on paper, the Batches panel and the end of the list overlap, and skipped trials are hidden

**Input.** Start from the example, in a new browser.

1. Download the CSV, set a reactor of 4 vials that share Temperature, and skip trial 18.
2. Five times, start Planned 1 and finish it with no failures.
3. Give each of the 14 completed trials the result "71% yield, 93% selectivity, some tar on the walls.
   Repeat with a slower ramp."
4. Print to PDF on A4, with the default margins. It takes real pages to show this, and emulating print
   doesn't.

**Right answer.** Page 5 shows "18 Pt Carbon 140 °C Toluene" under Skipped. The ticket and README.md say
that skipped trials are shown on paper too.

**What it did.** Page 5 has the heading "Skipped", with the Batches panel printed over the rest. Trial 18
is nowhere on the sheet, so it doesn't tell someone with a vial labeled 18 to leave it out.

It happens without skips or results too, when the list runs over a page and Batches starts on its last
one. Take four factors of 10, 10, 4 and 4 settings, and 24 vials that share nothing. Finish four
batches, and print on Letter. The last rows of the list cover "Batches" and the batch's heading,
"Planned 1". That heading is the one place where a batch gives its shared settings.

### For the owner to decide

I saw each of these. README.md names or implies them, so I don't count them as bugs.

1. **A skipped trial can go back on the list with no lasting sign.** That matters if it was skipped for
   want of a risk assessment. Skip trial 18, and add two clauses: if Pt and 140 °C, require Carbon, and
   if Pt and 140 °C, require Toluene. Trial 18 is then to run, and the clause dialog gave no warning.
   The notice isn't in a second tab, on paper or there after a reload. If it's dismissed, Undo and then
   Redo put the trial back with no notice at all. Switching the clause off doesn't bring the skip back.
   Should the row keep a mark, or the edit ask first?
2. **Recording a skipped trial by mistake loses the skip.** Skip trial 8, record it, and mark it as not
   run. It's then to run, with no notice. Undo does keep the skip.
3. **Replacing a study doesn't mention its skips.** Skip trial 18, and load the example. The question
   names no loss, and the skip goes. Opening a colleague's older copy would do the same.
4. **Undoing a first skip frees its number, if there has been no sheet.** Skip trial 18, undo, and
   switch C1 off. Trial 18 is now Pd, Carbon, 100 °C, THF. The ticket says "never", with no exception.
5. **A batch's name can go to other vials after it has been on a sheet.** With the reactor above, start
   1, 9, 11, 18, and download the CSV, which calls them B1. Undo, and start Planned 1. B1 is now 4, 10,
   12, 17.
6. **A trial that has left the list is recorded under a new number.** Download the CSV, forbid 180 °C if
   Metal is Pd, and record the sheet's trial 8, which had already been run. It's completed as trial 22,
   so its result and its vial have different numbers.

## 2027-01-08, a second review of the same code

I looked where the review above didn't, on the released page in Chromium. I tried keys in fields and
dialogs, held keys, double taps on a phone, typing results in a sorted list, the Back button, a browser
restart and a crash, files in other encodings, odd names in the CSV, and printing in dark mode. With 101
clauses that leave none of 5,000 combinations, or with 1,200 completed trials, an edit took about half a
second at most. On 150 random studies, a separate model agreed with the map, 395 explanations, the clause
dialog's forecast, what each clause forbids, "New pairs", the shorter list's savings and the CSV.

The printing bug above is still open, and I didn't try it again.

### Bug: after Ctrl+Z in a dialog, a trial shows and prints a result that the study doesn't have

**Input.** Start from the example, in a new browser. Have a saved file of the example in which trial 1
is completed with the result "12% yield".

1. Tick trial 1, type "71% yield" as its result, and press Enter.
2. Click Add clause, pick Pt under If, and press Ctrl+Z, as if to take that pick back. Nothing seems to
   happen. Click Cancel.
3. Open the file, and click Replace.

**Right answer.** Trial 1 shows "12% yield", as it does if the Ctrl+Z is left out. README.md says that
replacing a study merges nothing.

**What it did.** Trial 1 shows "71% yield", on screen and on paper, with no notice. The saved study and
the CSV have "12% yield". Pressing Ctrl+Z once too often in the dialog's Reason field does the same. If
the title was the last thing typed, the old title stays over the new study instead.

It needs no file. In place of step 3, click Undo. The result should go, and it does go from the saved
study and the CSV, but the page still shows "71% yield" until a reload. Type "17% yield" over it and
press Enter, and that's refused with "Another tab has changed trial 1", though there's no other tab.

### For the owner to decide

I saw each of these too, and don't count them as bugs.

1. **Ctrl+Z in one result can erase another trial's.** Tick trials 1 and 2, and enter a result for
   trial 1. Type one character in trial 2's field, and press Ctrl+Z twice. Trial 1's result is emptied
   and the cursor moves there, so what's typed next is saved as trial 1's result. That's the browser's
   own undo for text, and the page gives no notice.
2. **Under Then, a pick from a second factor drops the first.** If Pt, require 60 °C and then Water, and
   the clause is saved as requiring Water alone. The dialog's sentence shows that, and a test expects it.
   But README.md says that picks from several factors mean "and", without limiting that to If.
3. **Settings with the same name are told apart only by color,** in the findings, the batches and the
   skipped trials. With Low and High for Temperature, Pressure and Loading, a finding reads "High + High",
   and a batch that shares Pressure is headed "Planned 2 High", with the vial "7 High Low". In black and
   white, nothing there names the factors. The map also cuts "Activated carbon (Norit)" and "Activated
   carbon (Darco)" to the same label.
4. **A completed trial can't be given a setting for a new factor.** Complete all 19 trials, and add
   Pressure with the one setting that they all had, 10 bar. "All done" becomes 83 of 99, with four more
   trials to run.
5. **The CSV leaves some names unmarked that a spreadsheet may alter.** "Mar-1", "Sep 2" and "5 AM" get
   no ', and nor do the two different settings "1.1" and "1.10". I had no spreadsheet to open it in.
