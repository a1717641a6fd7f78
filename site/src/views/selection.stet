// The pair that's being looked at, which the map, the clauses and the trials all point out.
import ../rules/factors { Pair }
import ../state

var chosen: Pair? = none

// An edit can remove one of the chosen pair's settings.
pub live pair: Pair? = if @chosen is some(chosen) and state.standing_of.has(chosen) { chosen } else { none }

pub fn choose(next: Pair?) { @chosen = next }
