// What a clause does to the grid.
import ./clauses { Clause, is_permitted }
import ./factors { Combination }

// A clause is redundant if the others already remove all that it does.
pub data Effect { removed: Int, is_redundant: Bool }

pub fn effect_of(clause: Clause, clauses: [Clause], grid: [Combination]) -> Effect {
  others = clauses.filter(other => other.number != clause.number)
  Effect {
    removed: grid.count(ids => clause.is_broken_by(ids)),
    is_redundant: not grid.any(ids => clause.is_broken_by(ids) and is_permitted(others, ids)),
  }
}
