// What the pair map says about each pair.
import ./blame { direct_clause }
import ./clauses { Clause }
import ./coverage { Coverage }
import ./factors { Factor, Pair }
import ./study { Trial }

pub table Standing  | label: Str {
  planned           | "Planned"
  run               | "Run"
  direct            | "Ruled out directly"
  indirect          | "Ruled out indirectly"
  run_but_ruled_out | "Run, but now ruled out"
}

pub fn standings(factors: [Factor], clauses: [Clause], coverage: Coverage) -> Map<Pair, Standing> {
  var found = Map<Pair, Standing>()
  for pair in coverage.to_run { found[pair] = :planned }
  for pair in coverage.ruled_out {
    is_direct = direct_clause(factors, clauses, [pair.0, pair.1]) is not none
    found[pair] = if is_direct { :direct } else { :indirect }
  }

  for pair in coverage.run {
    found[pair] = if found.has(pair) { :run_but_ruled_out } else { :run }
  }

  found
}

pub fn trials_with(pair: Pair, trials: [Trial]) -> List<Int> {
  trials
    .filter(trial => trial.settings.has(pair.0) and trial.settings.has(pair.1))
    .map(trial => trial.number)
}
