// What a clause does to the grid.
import ./blame { direct_clause }
import ./clauses { Clause, is_permitted, permitted_combinations }
import ./factors { Combination, Factor, Pair, all_pairs }
import ./plan { pairs_in }

// A clause is redundant if the others already remove all that it does.
pub data Effect { removed: Int, is_redundant: Bool }

pub fn effect_of(clause: Clause, clauses: [Clause], grid: [Combination]) -> Effect {
  others = clauses.filter(other => other.number != clause.number)
  Effect {
    removed: grid.count(ids => clause.is_broken_by(ids)),
    is_redundant: not grid.any(ids => clause.is_broken_by(ids) and is_permitted(others, ids)),
  }
}

// What would change if a clause were saved. The pairs are those that are possible only before it.
pub data Forecast { permitted: Int, lost_directly: List<Pair>, lost_indirectly: List<Pair> }

// The clause takes the place of any that has its number.
pub fn forecast(factors: [Factor], clauses: [Clause], clause: Clause) -> Forecast {
  next_clauses = clauses.filter(other => other.number != clause.number) + [clause]
  permitted = permitted_combinations(factors, next_clauses)
  (before, after) = (pairs_in(permitted_combinations(factors, clauses)), pairs_in(permitted))
  lost = all_pairs(factors).filter(pair => before.has(pair) and not after.has(pair))
  lost_indirectly = lost.filter(((a, b)) => direct_clause(factors, next_clauses, [a, b]) is none)
  Forecast {
    permitted: permitted.size,
    lost_directly: lost.filter(pair => not lost_indirectly.has(pair)),
    lost_indirectly,
  }
}
