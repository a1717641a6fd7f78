// What the clauses rule out without saying so.
import icons { Icon }
import ../rules/factors { Pair }
import ../rules/standings { indirect_pairs, unusable_settings }
import ../state
import ./explanation { Explanation, gist }
import ./selection
import ./tags { ClauseTag, PairTags, SettingTag }

// Each finding takes a search of the grid, so a long list is drawn a few at a time.
const pairs_at_a_time = 6

pub view Findings() {
  <h3>"Ruled out indirectly"</h3>
  for id in unusable_settings(state.factors, state.clauses, state.plan.permitted) key id {
    <details class="unusable">
      <summary><span>"No trial can use " <SettingTag id={id}/></span></summary>
      <Explanation ids={[id]}/>
    </details>
  }
  <HiddenPairs/>
}

view HiddenPairs() {
  var shown = pairs_at_a_time
  live hidden = indirect_pairs(state.factors, state.clauses, state.coverage)

  if @hidden.is_empty() {
    <p class="muted">
      "No surprises. Every pair that's ruled out is ruled out by one clause directly."
    </p>
    return
  }

  <p class="muted">
    "No clause forbids {if @hidden.size == 1 { "this pair" } else { "these {@hidden.size} pairs" }} outright, "
    "yet there's no way to finish the trial. Pick one to see why."
  </p>
  for pair in @hidden[..min(@shown, @hidden.size)] key pair { <Finding pair={pair}/> }
  if @hidden.size > @shown {
    <button class="small" on.click={@shown += 4 * pairs_at_a_time}>"Show more"</button>
  }
}

view Finding(pair: Pair) {
  live blamed = state.blame_for([pair.0, pair.1]).clauses

  <button class="plain finding" on.click={selection.choose(pair)}>
    <span class="row">
      <PairTags pair={pair}/>
      <span class="end">
        for clause in @blamed { " " <ClauseTag number={clause.number}/> }
      </span>
    </span>
    <small>{gist(@blamed, [pair.0, pair.1])} <Icon name={icons.chevron_right}/></small>
  </button>
}
