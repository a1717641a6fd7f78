// Groups the trials into batches. Planned ones are worked out afresh, and never saved.
import ./factors { Factor }
import ./reactor { Reactor }
import ./study { Study, Trial }

pub fn planned_batches(factors: [Factor], reactor: Reactor, to_run: [Trial]) -> List<List<Trial>> {
  // Each trial is in exactly one batch.
  claim is_permutation(result.flat_map(batch => batch), to_run)

  // Each batch fits the reactor, and its trials agree on the shared factors.
  claim every batch in result { can_run_together(factors, reactor, batch) }

  team_order = factors.flat_map(factor => factor.ids())
  queue = to_run.sorted_by(trial => {
    shared = reactor.shared_in(factors, trial.settings)
    (shared.filter_map(id => team_order.find(id)), trial.number)
  })

  var batches = List<List<Trial>>(), batch = List<Trial>()
  for at, trial in queue {
    invariant batches.flat_map(full => full) + batch == queue[..at]
    invariant batch.is_empty() or can_run_together(factors, reactor, batch)

    if batch.first() is some(first)
        and (batch.size == reactor.vials
          or reactor.shared_in(factors, first.settings)
            != reactor.shared_in(factors, trial.settings)) {
      batches.push(replace(edit batch, []))
    }

    batch.push(trial)
  }

  if not batch.is_empty() { batches.push(batch) }
  prove batches.flat_map(full => full) == queue
  batches
}

pub spec fn can_run_together(factors: [Factor], reactor: Reactor, batch: [Trial]) -> Bool {
  1 <= batch.size <= reactor.vials and every a in batch {
    every b in batch {
      every factor in factors {
        every setting in factor.settings {
          not reactor.shared.has(factor.id)
            or a.settings.has(setting.id) == b.settings.has(setting.id)
        }
      }
    }
  }
}

pub data RunningBatch { key number: Int, trials: List<Trial> }

pub fn running_batches(running: [Trial]) -> List<RunningBatch> {
  numbers = Set.of(running.filter_map(trial => trial.batch)).keys().sorted()
  numbers.map(number => RunningBatch { number, trials: trials_in(number, running) })
}

pub fn trials_in(batch: Int, running: [Trial]) -> List<Trial> {
  running.filter(trial => trial.batch == batch)
}

// A study with no reactor has no planned batches.
pub fn batches_for(study: Study, to_run: [Trial]) -> List<List<Trial>> {
  planned_batches(study.factors, study.reactor else return [], to_run)
}
