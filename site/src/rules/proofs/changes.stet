// The lemmas behind changes.stet's claims.
part of changes

// A running trial is in a batch that was started, and a skipped one is in a study that remembers
// it.
proof fn work_has_begun(study: Study) {
  require is_well_formed(study)
  claim if study.running.size > 0 or study.skipped.size > 0 { study.has_begun() }
}

// If a ticked trial had been running as well as listed, it would now be both completed and listed,
// and the check on the study would have failed. So it's the listed one that has been completed.
proof fn ticked_trial_was_not_running(shown: Study, applied: Study, change: Change) {
  require is_well_formed(applied)
  require records(shown.completed, applied.completed, shown.running, change)
  require if change is :complete(settings)
      and shown.running.any(trial => trial.settings == settings) {
    applied.listed == shown.listed
  }

  claim if change is :complete(settings)
      and shown.listed.first_where(trial => trial.settings == settings) is not none {
    not shown.running.any(trial => trial.settings == settings)
  }
}

// A skip is accepted only if no pair needs its trial. So a trial that's needed once the change is
// applied would have been needed with just the earlier skips.
proof fn new_skip_forces_no_comeback(skipped_before: [Trial], applied: Study, change: Change) {
  spec started = (applied.completed + applied.running).map(trial => trial.settings)
  spec permitted = permitted_combinations(applied.factors, applied.clauses)
  spec skipped = settings_of(applied.skipped)

  require every trial in applied.skipped { skipped_before.has(trial) or change == :skip(trial) }
  require if change is :skip(trial) { not is_needed(trial.settings, started, permitted, skipped) }

  claim every trial in applied.skipped {
    if is_needed(trial.settings, started, permitted, skipped) {
      is_needed(trial.settings, started, permitted, settings_of(skipped_before))
    }
  } by {
    was_needed_before(trial.settings, started, permitted, skipped, settings_of(skipped_before))
  }
}
