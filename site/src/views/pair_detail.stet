// Where one pair stands: the trials that have it, or the reason why none can.
import icons { Icon }
import ../rules/clause_draft { ClauseDraft }
import ../rules/factors { Pair }
import ../rules/standings { trials_with }
import ../state
import ./clause_editor { ClauseEditor }
import ./explanation { Explanation }
import ./selection
import ./tags { PairTags }

pub view PairDetail(pair: Pair) {
  var is_forbidding = false
  live ways = state.plan.permitted.count(ids => ids.has(pair.0) and ids.has(pair.1))

  standing = state.standing_of.get(pair) else return

  <div class="row">
    <h3><PairTags pair={pair}/></h3>
    <button
      class="ghost icon small end"
      aria-label="Close this pair"
      on.click={selection.choose(none)}
    >
      <Icon name={icons.x}/>
    </button>
  </div>
  <p class="standing">
    <b>"{standing.wording}."</b>
    {mention("It was run in", trials_with(pair, state.completed))}
    {mention("It's running in", trials_with(pair, state.running))}
    {mention("It's coming up in", trials_with(pair, state.to_run))}
    if standing == :run_but_ruled_out { " It still counts as covered." }
  </p>
  if @ways == 0 {
    <Explanation ids={[pair.0, pair.1]}/>
  } else {
    <p class="muted">
      "It's in {@ways.with_noun("permitted combination", "permitted combinations")}."
    </p>
    <div>
      <button class="small" on.click={@is_forbidding = true}>
        <Icon name={icons.ban}/>"Forbid this pair"
      </button>
    </div>
  }
  if @is_forbidding {
    <ClauseEditor
      start={ClauseDraft { when: [pair.0], then: [pair.1] }}
      on.close={@is_forbidding = false}
    />
  }
}

fn mention(opening: Str, numbers: [Int]) -> Text {
  if numbers.is_empty() { return "" }
  noun = if numbers.size == 1 { "trial" } else { "trials" }
  " {opening} {noun} {numbers.sorted().map(number => "{number}").join(", ")}."
}
