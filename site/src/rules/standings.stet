// What the pair map says about each pair, and the findings that are listed beside it.
import ./blame { direct_clause, is_fair_question, is_ruled_out_directly }
import ./clauses { Clause }
import ./coverage { Coverage }
import ./factors { Combination, Factor, Id, Pair }
import ./study { Trial }

pub table Standing  | wording: Str {
  planned           | "Planned"
  run               | "Run"
  direct            | "Ruled out directly"
  indirect          | "Ruled out indirectly"
  run_but_ruled_out | "Run, but now ruled out"
}

pub fn standings(factors: [Factor], clauses: [Clause], coverage: Coverage) -> Map<Pair, Standing> {
  claim if coverage.run.all_distinct(pair => pair) {
    every pair: Pair {
      result.get(pair)
        == if not coverage.run.has(pair) {
          standing_unless_run(factors, clauses, coverage, pair)
        } else if coverage.ruled_out.has(pair) {
          some(Standing.run_but_ruled_out)
        } else {
          some(Standing.run)
        }
    }
  }

  var found = Map<Pair, Standing>()
  for at, pair in coverage.remaining {
    invariant every other: Pair {
      found.get(other)
        == if coverage.remaining[..at].has(other) { some(Standing.planned) } else { none }
    }

    found[pair] = :planned
  }

  for at, pair in coverage.ruled_out {
    invariant every other: Pair {
      found.get(other)
        == if coverage.remaining.has(other) or coverage.ruled_out[..at].has(other) {
          standing_unless_run(factors, clauses, coverage, other)
        } else {
          none
        }
    }

    found[pair] = if is_direct(factors, clauses, [pair.0, pair.1]) { :direct } else { :indirect }
  }

  for at, pair in coverage.run {
    invariant if coverage.run.all_distinct(other => other) {
      every other: Pair {
        found.get(other)
          == if not coverage.run[..at].has(other) {
            standing_unless_run(factors, clauses, coverage, other)
          } else if coverage.ruled_out.has(other) {
            some(Standing.run_but_ruled_out)
          } else {
            some(Standing.run)
          }
      }
    }

    found[pair] = if found.has(pair) { :run_but_ruled_out } else { :run }
  }

  found
}

pub spec fn standing_unless_run(
  factors: [Factor],
  clauses: [Clause],
  coverage: Coverage,
  pair: Pair,
) -> Standing? {
  if coverage.remaining.has(pair) { return :planned }
  if not coverage.ruled_out.has(pair) { return none }
  if is_direct(factors, clauses, [pair.0, pair.1]) { :direct } else { :indirect }
}

// These include any that were run before the clauses ruled them out.
pub fn indirect_pairs(factors: [Factor], clauses: [Clause], coverage: Coverage) -> List<Pair> {
  claim every pair: Pair {
    result.has(pair)
      == (coverage.ruled_out.has(pair) and not is_direct(factors, clauses, [pair.0, pair.1]))
  }

  coverage.ruled_out.filter(((a, b)) => not is_direct(factors, clauses, [a, b]))
}

// A setting that one clause forbids outright is no news, and is left out.
pub fn unusable_settings(
  factors: [Factor],
  clauses: [Clause],
  permitted: [Combination],
) -> List<Id> {
  claim every id: Id {
    result.has(id)
      == ((any factor in factors { factor.has(id) })
        and (every trial in permitted { not trial.has(id) })
        and not is_direct(factors, clauses, [id]))
  }

  factors.flat_map(factor => factor.settings).map(setting => setting.id).filter(id => {
    not permitted.any(ids => ids.has(id)) and not is_direct(factors, clauses, [id])
  })
}

pub fn is_direct(factors: [Factor], clauses: [Clause], ids: [Id]) -> Bool {
  claim if is_fair_question(factors, clauses, ids) {
    result == is_ruled_out_directly(factors, clauses, ids)
  }

  direct_clause(factors, clauses, ids) is not none
}

pub fn trials_with(pair: Pair, trials: [Trial]) -> List<Int> {
  trials
    .filter(trial => trial.settings.has(pair.0) and trial.settings.has(pair.1))
    .map(trial => trial.number)
}
