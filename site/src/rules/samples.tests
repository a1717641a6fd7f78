// Small studies for the other tests, in which a setting's id tells its factor.
import ./clauses { Clause, Condition }
import ./factors { Factor, Id, Setting }

// Makes factors with these numbers of settings. The first has the ids 10, 11 and so on, and the
// second has 20, 21 and so on.
pub fn factors_of(sizes: [Int]) -> List<Factor> {
  List.filled_by(sizes.size, at => {
    first = (at + 1) * 10
    settings = List.filled_by(sizes[at], n => Setting { id: first + n, name: "S{first + n}" })
    Factor { id: at + 1, name: "F{at + 1}", settings }
  })
}

pub fn one_of(ids: List<Id>) -> Condition { Condition { factor: ids[0] / 10, settings: ids } }

pub fn forbid(number: Int, when: List<List<Id>>, then: List<Id>) -> Clause {
  Clause { number, when: when.map(one_of), kind: :forbids, then: one_of(then) }
}

pub fn need(number: Int, when: List<List<Id>>, then: List<Id>) -> Clause {
  Clause { ..forbid(number, when, then), kind: :requires }
}

type FactorNumber = Int where 1 <= it <= 4
type Position = Int where 0 <= it <= 2

// What a test generates in place of a clause, for the factors `factors_of([3, 3, 3, 3])`.
pub data Sketch {
  when: List<(FactorNumber, Position, Position)>,
  is_required: Bool,
  then: (FactorNumber, Position, Position),
}

pub fn clauses_of(sketches: [Sketch]) -> List<Clause> {
  var clauses = List<Clause>()
  for at, sketch in sketches {
    var when = List<List<Id>>()
    for factor in 1..=4 {
      if factor == sketch.then.0 { continue }
      if sketch.when.first_where(side => side.0 == factor) is some(side) { when.push(ids_of(side)) }
    }

    then = ids_of(sketch.then)
    clauses.push(
      if sketch.is_required { need(at + 1, when, then) } else { forbid(at + 1, when, then) }
    )
  }

  clauses
}

fn ids_of(side: (FactorNumber, Position, Position)) -> List<Id> {
  (a, b) = (side.0 * 10 + side.1, side.0 * 10 + side.2)
  if a == b { [a] } else { [a, b] }
}
