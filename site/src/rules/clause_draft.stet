// A clause while it's being built, which is just the settings that are picked on each side.
import ./clauses { Clause, Condition, Kind }
import ./factors { Factor, Id }

// `number` is none for a new clause.
pub data ClauseDraft {
  number: Int? = none,
  when: List<Id> = [],
  kind: Kind = :forbids,
  then: List<Id> = [],
  reason: Text = "",
  is_on: Bool = true,
}

pub fn ClauseDraft.of_clause(clause: Clause) -> ClauseDraft {
  ClauseDraft {
    number: clause.number,
    when: clause.when.flat_map(condition => condition.settings),
    kind: clause.kind,
    then: clause.then.settings,
    reason: clause.reason,
    is_on: clause.is_on,
  }
}

// A factor can be on only one side, so picking it on one takes it off the other.
pub fn ClauseDraft.toggle_when(edit self, factor: Factor, id: Id) {
  @then.retain(other => not factor.has(other))
  toggle(edit @when, id)
}

// This side is about a single factor.
pub fn ClauseDraft.toggle_then(edit self, factor: Factor, id: Id) {
  @when.retain(other => not factor.has(other))
  @then.retain(other => factor.has(other))
  toggle(edit @then, id)
}

// Returns none until there's something to forbid or require.
pub fn ClauseDraft.clause(self, factors: [Factor], next_number: Int) -> Clause? {
  Clause {
    number: @number else next_number,
    when: conditions_of(factors, @when),
    kind: @kind,
    then: try conditions_of(factors, @then).first(),
    reason: @reason.trim(),
    is_on: @is_on,
  }
}

fn conditions_of(factors: [Factor], picked: [Id]) -> List<Condition> {
  factors.filter(factor => factor.is_set_by(picked)).map(factor => Condition {
    factor: factor.id,
    settings: factor.ids().filter(id => picked.has(id)),
  })
}

fn toggle(edit ids: List<Id>, id: Id) {
  if ids.has(id) { ids.retain(other => other != id) } else { ids.push(id) }
}
