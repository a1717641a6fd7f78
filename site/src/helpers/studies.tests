// Small studies that several files of page tests start from.
import ../rules/samples { factors_of, forbid }
import ../rules/study { Study, Trial }

// Each of its clauses keeps one more trial off the list.
pub fn begun_study() -> Study {
  Study {
    title: "Begun",
    factors: factors_of([2, 2]),
    clauses: [forbid(1, [[11]], [20]), forbid(2, [[11]], [21])],
    completed: [Trial { number: 1, settings: [10, 20] }],
  }
}

pub fn shared_study() -> Study {
  Study {
    title: "Shared",
    factors: factors_of([2, 2, 2]),
    clauses: [forbid(1, [[11]], [21])],
    completed: [Trial { number: 1, settings: [10, 20] }],
  }
}
