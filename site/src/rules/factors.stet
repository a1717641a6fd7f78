// The things that a team can vary, and the grid of all their combinations.
import unicode

// Clauses and trials name a setting by its id, so that it can be renamed or moved.
pub type Id = Int

// One choice for a factor, such as "Pd". No two settings in a study share an id.
pub data Setting { key id: Id, name: Text }

// Something that varies from trial to trial, such as the metal.
pub data Factor { key id: Id, name: Text, settings: List<Setting> }

// One setting from each factor, in the factors' order.
pub type Combination = List<Id>

// Two settings from different factors. The first is from the earlier factor.
pub type Pair = (Id, Id)

pub fn Factor.has(self, id: Id) -> Bool { @settings.any(setting => setting.id == id) }

pub fn Factor.ids(self) -> List<Id> { @settings.map(setting => setting.id) }

pub fn Factor.is_set_by(self, ids: [Id]) -> Bool { ids.any(id => @has(id)) }

// Returns the name of the setting that a trial has for this factor.
pub fn Factor.name_in(self, ids: [Id]) -> Text? {
  (try @settings.first_where(setting => ids.has(setting.id))).name
}

// What to call one of this factor's settings where nothing else names the factor. That's
// "Pressure High" if another factor has a High too, and otherwise just "High".
pub fn Factor.full_name(self, name: Str, factors: [Factor]) -> Text {
  is_shared = factors.any(other => {
    other.id != @id
      and other.settings.any(setting => unicode.trim(setting.name) == unicode.trim(name))
  })

  if is_shared { "{@name} {name}" } else { name }
}

// Every factor has a setting, and an id names just one factor, or just one setting.
pub spec fn are_well_formed(factors: [Factor]) -> Bool {
  factors.all_distinct(factor => factor.id) and are_disjoint(factors) and every factor in factors {
    factor.settings.size > 0 and factor.settings.all_distinct(setting => setting.id)
  }
}

pub spec fn are_disjoint(factors: [Factor]) -> Bool {
  every i, factor in factors {
    every j, other in factors {
      i == j or every setting in factor.settings { not other.has(setting.id) }
    }
  }
}

pub spec fn is_combination(factors: [Factor], ids: [Id]) -> Bool {
  ids.size == factors.size and every at in 0..ids.size { factors[at].has(ids[at]) }
}

pub fn is_in_grid(factors: [Factor], ids: [Id]) -> Bool {
  claim result == is_combination(factors, ids)

  if ids.size != factors.size { return false }
  for at, id in ids {
    if not factors[at].has(id) { return false }
  }

  true
}

// Whether this is a whole trial that has all of these settings.
pub spec fn finishes(trial: [Id], factors: [Factor], ids: [Id]) -> Bool {
  is_combination(factors, trial) and every id in ids { trial.has(id) }
}

pub fn all_combinations(factors: [Factor]) -> List<Combination> {
  claim every ids in result { is_combination(factors, ids) }
  claim every ids: Combination {
    if is_combination(factors, ids) { result.has(ids) }
  }

  last = factors.last() else return [[]]
  earlier = factors[..factors.size - 1]
  starts = all_combinations(earlier)
  grid = extended(starts, last)

  // Any combination is a shorter one with a last setting added.
  prove every ids: Combination {
    if is_combination(factors, ids) { grid.has(ids) }
  } by {
    if is_combination(factors, ids) { prove is_combination(earlier, ids[..earlier.size]) }
  }

  grid
}

// Follows each of the starts with each of the factor's settings.
fn extended(starts: [Combination], factor: Factor) -> List<Combination> {
  claim every ids in result {
    any start in starts {
      any setting in factor.settings { ids == start + [setting.id] }
    }
  }

  claim every start in starts {
    every setting in factor.settings { result.has(start + [setting.id]) }
  }

  var longer = List<Combination>()
  for start in starts {
    for setting in factor.settings { longer.push(start + [setting.id]) }
  }

  longer
}

pub spec fn is_pair(factors: [Factor], pair: Pair) -> Bool {
  any later in 0..factors.size {
    any earlier in 0..later { factors[earlier].has(pair.0) and factors[later].has(pair.1) }
  }
}

// Each of these is a setting, and no two are from one factor. They may be only part of a trial.
pub spec fn is_partial_trial(factors: [Factor], ids: [Id]) -> Bool {
  (every id in ids {
    any factor in factors { factor.has(id) }
  })
    and every factor in factors {
      every a in ids {
        every b in ids { a == b or not (factor.has(a) and factor.has(b)) }
      }
    }
}

// No pair is there twice, either way round.
pub spec fn has_no_repeats(pairs: [Pair]) -> Bool {
  pairs.all_distinct(pair => pair) and every pair in pairs { not pairs.has((pair.1, pair.0)) }
}

pub fn all_pairs(factors: [Factor]) -> List<Pair> {
  claim every later in 0..factors.size {
    every earlier in 0..later {
      every a in factors[earlier].settings {
        every b in factors[later].settings { result.has((a.id, b.id)) }
      }
    }
  }

  claim every pair in result { is_pair(factors, pair) }
  claim if are_well_formed(factors) { has_no_repeats(result) }

  var pairs = List<Pair>()
  for later in 0..factors.size {
    invariant if are_well_formed(factors) { pairs.all_distinct(pair => pair) }

    for earlier in 0..later {
      invariant every pair in pairs {
        (any at in 0..later { factors[at].has(pair.1) })
          or (factors[later].has(pair.1) and any at in 0..earlier { factors[at].has(pair.0) })
      }

      pairs.append(pairs_between(factors[earlier], factors[later]))
    }
  }

  pairs
}

fn pairs_between(first: Factor, second: Factor) -> List<Pair> {
  claim every a in first.settings {
    every b in second.settings { result.has((a.id, b.id)) }
  }

  claim every pair in result { first.has(pair.0) and second.has(pair.1) }
  spec has_distinct_ids =
    first.settings.all_distinct(a => a.id) and second.settings.all_distinct(b => b.id)
  claim if has_distinct_ids { result.all_distinct(pair => pair) }

  var pairs = List<Pair>()
  for i, a in first.settings {
    invariant if has_distinct_ids { pairs.all_distinct(pair => pair) }
    invariant every pair in pairs {
      any done in first.settings[..i] { done.id == pair.0 }
    }

    for b in second.settings { pairs.push((a.id, b.id)) }
  }

  pairs
}
