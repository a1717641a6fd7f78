// Small studies for the other tests, in which a setting's id tells its factor.
import ./clauses { Clause, Condition }
import ./factors { Factor, Id, Setting }

// Makes factors with these numbers of settings. The first has the ids 10, 11 and so on, and the
// second has 20, 21 and so on.
pub fn factors_of(sizes: [Int]) -> List<Factor> {
  List.filled_by(sizes.size, at => {
    first = (at + 1) * 10
    settings = List.filled_by(sizes[at], n => Setting { id: first + n, name: "S{first + n}" })
    Factor { id: at + 1, name: "F{at + 1}", settings }
  })
}

pub fn one_of(ids: List<Id>) -> Condition { Condition { factor: ids[0] / 10, settings: ids } }

pub fn forbid(number: Int, when: List<List<Id>>, then: List<Id>) -> Clause {
  Clause { number, when: when.map(one_of), kind: :forbids, then: one_of(then) }
}

pub fn need(number: Int, when: List<List<Id>>, then: List<Id>) -> Clause {
  Clause { ..forbid(number, when, then), kind: :requires }
}
