// Why some settings are ruled out: the clauses involved, and where each way of going on ends.
import ../rules/blame { DeadEnd, dead_ends }
import ../rules/clauses { Clause }
import ../rules/factors { Id }
import ../state
import ./tags { Alternatives, ClauseSentence, ClauseTag, SettingTag }

pub view Explanation(ids: List<Id>) {
  live blame = state.blame_for(ids)

  <div class="explanation">
    <ul class="blamed">
      for clause in @blame.clauses {
        <li>
          <ClauseTag number={clause.number}/>
          <div>
            <ClauseSentence clause={clause}/>
            if not clause.reason.is_empty() { <small>{clause.reason}</small> }
          </div>
        </li>
      }
    </ul>
    if not @blame.is_direct {
      ends = dead_ends(state.factors, @blame.clauses, ids)
        else panic("the clauses permit these settings")
      <div class="cases">
        <b>{gist(@blame.clauses, ids)}</b>
        <ul>
          for at, end in ends key at { <Case end={end}/> }
        </ul>
      </div>
    }
  </div>
}

view Case(end: DeadEnd) {
  <li>
    for at, choice in end.choices {
      if at > 0 { " with " }
      <Alternatives ids={choice.settings} tag={SettingTag}/>
    }
    " breaks " <ClauseTag number={end.clause}/>
  </li>
}

// Names the factors through which the clauses rule these settings out.
pub fn gist(blamed: [Clause], ids: [Id]) -> Text {
  through = state.factors.filter(
    factor => not factor.is_set_by(ids) and blamed.any(clause => clause.is_about(factor.id))
  )
  "No choice of {through.map(factor => factor.name).join(" and ")} works."
}
