// Clauses say which settings may go together.
import ./factors { Combination, Factor, Id, all_combinations, is_combination }

// "This factor is one of these settings."
pub data Condition { key factor: Id, settings: List<Id> }

pub type Kind = forbids | requires

// "If Support is Carbon, Temperature must not be 160 °C or 200 °C." A clause with nothing in `when`
// applies to every trial. One that's switched off is kept, but has no effect.
pub data Clause {
  key number: Int,
  when: List<Condition>,
  kind: Kind,
  then: Condition,
  reason: Text = "",
  is_on: Bool = true,
}

// Each side of each clause names one of the factors, and only settings of that factor.
pub spec fn are_about(clauses: [Clause], factors: [Factor]) -> Bool {
  every clause in clauses {
    is_among(clause.then, factors) and every side in clause.when { is_among(side, factors) }
  }
}

pub spec fn is_among(condition: Condition, factors: [Factor]) -> Bool {
  any factor in factors {
    factor.id == condition.factor and every id in condition.settings { factor.has(id) }
  }
}

pub fn Condition.is_met_by(self, ids: [Id]) -> Bool { @settings.any(id => ids.has(id)) }

pub fn Clause.is_broken_by(self, ids: [Id]) -> Bool {
  spec applies = @is_on and every condition in @when {
    any id in ids { condition.settings.has(id) }
  }

  spec has_one = any id in ids { @then.settings.has(id) }
  claim if @kind == :forbids { result == (applies and has_one) }
  claim if @kind == :requires { result == (applies and not has_one) }

  if not @is_on or not @when.all(condition => condition.is_met_by(ids)) { return false }
  match @kind {
    :forbids => @then.is_met_by(ids)
    :requires => not @then.is_met_by(ids)
  }
}

// The same, for settings that may be only part of a trial. A requirement isn't broken while its
// factor is still open.
pub fn Clause.rejects(self, factors: [Factor], ids: [Id]) -> Bool {
  @is_broken_by(ids) and factors.any(factor => factor.id == @then.factor and factor.is_set_by(ids))
}

pub fn Clause.conditions(self) -> List<Condition> { @when + [@then] }

pub fn Clause.is_about(self, factor: Id) -> Bool {
  claim result == (@then.factor == factor or any side in @when { side.factor == factor })

  @conditions().any(condition => condition.factor == factor)
}

pub fn is_permitted(clauses: [Clause], ids: [Id]) -> Bool {
  claim result == every clause in clauses { not clause.is_broken_by(ids) }

  not clauses.any(clause => clause.is_broken_by(ids))
}

pub fn permitted_combinations(factors: [Factor], clauses: [Clause]) -> List<Combination> {
  claim every ids in result { is_combination(factors, ids) and is_permitted(clauses, ids) }
  claim every ids: Combination {
    if is_combination(factors, ids) and is_permitted(clauses, ids) { result.has(ids) }
  }

  all_combinations(factors).filter(ids => is_permitted(clauses, ids))
}
