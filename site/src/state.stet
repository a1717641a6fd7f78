// The open study, all that follows from it, and the only functions that change it.
import storage
import extra/undo
import widgets/toasts
import ./example { example_study }
import ./rules/batches { batches_for, running_batches }
import ./rules/blame { Blame, blame }
import ./rules/changes { Change }
import ./rules/checks { Problem, read_study }
import ./rules/conflicts { changed_as_seen }
import ./rules/coverage { Coverage }
import ./rules/factors { Id, all_combinations }
import ./rules/standings { standings }
import ./rules/study { Study }

// `opening` goes up each time that a study is replaced, so it tells versions of one study from
// those of another.
data Version { study: Study, opening: Int }

pub const study_key = "study"

var opening = 0
var history = undo.History<Version>.new(max_steps: 200)

// Undo would erase what another tab has done, so a change from there clears the history.
live saved = storage.slot(
  study_key,
  example_study(),
  from_text: readable,
  area: :unsent,
  on.outside_change: @history.clear(),
)

pub live is_unreadable = @saved.is_unreadable
pub live is_unstored = @saved.has_failed
pub live can_undo = @history.can_undo()
pub live can_redo = @history.can_redo()

pub live study = @saved.value
pub live factors = @study.factors
pub live clauses = @study.clauses
pub live completed = @study.completed
pub live running = @study.running
pub live reactor = @study.reactor

pub live grid = all_combinations(@factors)
pub live plan = @study.plan()
pub live to_run = @study.numbered(@plan.proposed)
pub live skipped = @study.still_skipped(@plan.proposed).sorted_by(trial => trial.number)
pub live planned = batches_for(@study, @to_run)
pub live under_way = running_batches(@running)
pub live trials = @completed + @running + @to_run
pub live coverage = Coverage(@factors, @plan)
pub live standing_of = standings(@factors, @clauses, @coverage)

live short_names =
  Map.of(@factors.flat_map(factor => factor.settings), setting => (setting.id, setting.name))

live full_names = Map.of(
  @factors.flat_map(
    factor => factor.settings.map(setting => (setting.id, factor.full_name(setting.name, @factors)))
  ),
  entry => entry,
)

// Two factors may each have a High, so use this unless a heading or a sentence names the factor.
// Another tab can remove a setting that an open dialog still names.
pub fn full_name_of(setting: Id) -> Text { @full_names.get(setting) else "(removed)" }

pub fn short_name_of(setting: Id) -> Text { @short_names.get(setting) else "(removed)" }

pub fn factor_name(id: Id) -> Text {
  @factors.first_where(factor => factor.id == id)?.name else "(removed)"
}

pub fn blame_for(ids: [Id]) -> Blame { blame(@factors, @grid, @clauses, ids) }

// Names the clauses that these settings break, as in "C1, C3", or returns none if they break none.
pub fn broken_clauses(ids: [Id]) -> Text? {
  names = @clauses.filter(clause => clause.rejects(@factors, ids)).map(clause => "C{clause.number}")
  if names.is_empty() { none } else { names.join(", ") }
}

// Takes in a save from another tab that this one hasn't heard of yet.
pub fn catch_up() { @saved.read_again() }

// Fails if the change is refused, for a form that shows the reason itself. `seen` is what the
// person was looking at when they began the change.
pub fn try_change(change: Change, seen: Study) fails Problem {
  // They should see the newest study even if the change is refused.
  @saved.read_again()
  before = @saved.change(it => {
    next = changed_as_seen(it, change, seen)
    replace(edit it, next)
  })

  if @study.has_sheet and not before.has_sheet {
    // An earlier version may have other trials under the sheet's numbers, or be free to renumber.
    @history.clear()
  } else if before != @study {
    @history.record(Version { study: before, opening: @opening })
  }

  // There was a reason for the skip, so this notice stays until it's dismissed.
  for trial in before.skipped {
    if @study.listed.has(trial) and change != :restore(trial) {
      toasts.show(
        "Trial {trial.number} was skipped, but is back on the list. Only a skipped trial could still cover one of its pairs.",
        kind: :warning,
        duration: 0s,
      )
    }
  }
}

pub fn make_change(change: Change, seen: Study) {
  try_change(change, seen) catch problem { toasts.show(problem.message, kind: :warning) }
}

pub fn replace_study(next: Study, seen: Study) {
  @saved.read_again()
  if @study != seen {
    return toasts.show("Another tab has changed the study, so it wasn't replaced.", kind: :warning)
  }

  @history.record(current_version())
  @opening += 1
  @saved.set(next)
}

// Saves the open study in place of this text, if it's still there. Removing the text first keeps
// the slot from setting it aside.
pub fn discard_unreadable(text: Str) {
  @saved.read_again()
  if not @is_unreadable or Storage.get(:unsent, study_key) != text { return }
  open = copy @study
  _ = Storage.set(:unsent, study_key, none)
  @saved.set(open)
}

// Undo and redo first look for a change that this tab hasn't heard of yet.
pub fn undo_change() {
  @saved.read_again()
  var earlier = current_version()
  if @history.undo(edit earlier) { go_to_version(earlier, "Redo") }
}

pub fn redo_change() {
  @saved.read_again()
  var later = current_version()
  if @history.redo(edit later) { go_to_version(later, "Undo") }
}

fn current_version() -> Version { Version { study: @study, opening: @opening } }

// `way_back` names the button that reverses this step.
fn go_to_version(version: Version, way_back: Str) {
  lost = @study.completed_missing_from(version.study)
  is_same_study = version.opening == @opening
  @saved.set(if is_same_study { version.study.in_place_of(@study) } else { version.study })
  @opening = version.opening
  if lost > 0 {
    what = lost.with_noun("completed trial", "completed trials")
    toasts.show(
      "That took back {what}. {way_back} restores {if lost == 1 { "it" } else { "them" }}."
    )
  }
}

fn readable(text: Str) -> Study? {
  some(read_study(text) catch _ { return none })
}
