// Small studies that several files of page tests start from.
import ../rules/samples { factors_of, forbid }
import ../rules/study { Study, Trial }

// Each of its clauses keeps one more trial off the list.
pub fn begun_study() -> Study {
  Study {
    title: "Begun",
    factors: factors_of([2, 2]),
    clauses: [forbid(1, [[11]], [20]), forbid(2, [[11]], [21])],
    completed: [Trial { number: 1, settings: [10, 20] }],
  }
}

pub fn shared_study() -> Study {
  Study {
    title: "Shared",
    factors: factors_of([2, 2, 2]),
    clauses: [forbid(1, [[11]], [21])],
    completed: [Trial { number: 1, settings: [10, 20] }],
  }
}

// A study with no clauses. Each row has a factor's name, and then the names of its settings.
pub fn study_of(rows: List<List<Text>>) -> Study {
  var factors = factors_of(rows.map(row => row.size - 1))
  for at, row in rows {
    factors[at].name = row[0]
    for place, name in row[1..] { factors[at].settings[place].name = name }
  }

  Study { title: "Sample", factors }
}
