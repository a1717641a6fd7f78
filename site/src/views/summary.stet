// The figures along the top, which follow the grid as it's whittled down to a list.
import ../state

pub view Summary() {
  live run = state.coverage.run.size
  live goal = state.coverage.goal()
  live ruled_out = state.standing_of.count((_, standing) => standing == :run_but_ruled_out)

  <dl class="summary panel">
    <Figure name="Combinations" figure={state.grid.size}>
      {state.factors.map(factor => "{factor.settings.size}").join(" × ")} " settings"
    </Figure>
    <Figure name="Permitted" figure={state.plan.permitted.size}>
      "after {state.clauses.count(clause => clause.is_on).with_noun("clause", "clauses")}"
    </Figure>
    <Figure name="Trials to run" figure={state.to_run.size}>
      if not state.planned.is_empty() {
        <div>"in {state.planned.size.with_noun("planned batch", "planned batches")}"</div>
      }
      <div>
        if not state.running.is_empty() { "{state.running.size} running, " }
        "{state.completed.size} completed"
      </div>
    </Figure>
    <div class="progress">
      <dt>"Pairs covered by completed trials"</dt>
      <dd class="figure">"{@run}" <small>" of {@goal}"</small></dd>
      <dd><progress aria-label="Pairs covered" max={max(@goal, 1)} value={@run}></progress></dd>
      if @ruled_out > 0 {
        <dd class="detail">"That includes {@ruled_out} that the clauses now rule out."</dd>
      }
    </div>
  </dl>
}

view Figure(name: Str, figure: Int, children: view()) {
  <div class="step">
    <dt>{name}</dt>
    <dd class="figure">{figure.with_commas()}</dd>
    <dd class="detail">children()</dd>
  </div>
}
