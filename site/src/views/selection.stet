// The pair that's being looked at, which the map, the clauses and the trials all point out.
import ../rules/factors { Id, Pair }
import ../state

var chosen: Pair? = none

// An edit can remove one of the chosen pair's settings.
pub live pair: Pair? = if @chosen is some(chosen) and state.standing_of.has(chosen) {
  chosen
} else {
  none
}

pub live blamed: List<Int> = if @pair is some(pair) and state.coverage.ruled_out.has(pair) {
  state.blame_for([pair.0, pair.1]).clauses.map(clause => clause.number)
} else {
  []
}

pub fn is_in(settings: [Id]) -> Bool {
  @pair is some((a, b)) and settings.has(a) and settings.has(b)
}

pub fn choose(next: Pair?) { @chosen = next }
