// The study that a first visit shows. Its clauses are plausible, but they're only an illustration.
import ./rules/changes { changed }
import ./rules/clauses { Clause, Condition }
import ./rules/factors { Factor, Id, Setting }
import ./rules/study { Study }

const metal = factor(1, "Metal", ["Pd", "Pt", "Ru", "Ni"])
const support = factor(2, "Support", ["Carbon", "Alumina", "Titania", "Resin"])
const temperature = factor(3, "Temperature", ["60 °C", "100 °C", "140 °C", "180 °C"])
const solvent = factor(4, "Solvent", ["Water", "Ethanol", "Toluene", "THF"])

const hot = one_of(temperature, ["140 °C", "180 °C"])

const example_clauses: List<Clause> = [
  Clause {
    number: 1,
    when: [one_of(support, ["Resin"])],
    kind: :forbids,
    then: hot,
    reason: "The resin breaks down above 120 °C.",
  },
  Clause {
    number: 2,
    when: [one_of(metal, ["Ni"])],
    kind: :requires,
    then: hot,
    reason: "Nickel is too slow when it's any cooler.",
  },
  Clause {
    number: 3,
    when: [one_of(solvent, ["THF"])],
    kind: :forbids,
    then: hot,
    reason: "Hot THF attacks the reactor's seals.",
  },
  Clause {
    number: 4,
    when: [one_of(support, ["Alumina"]), one_of(solvent, ["Water"])],
    kind: :forbids,
    then: hot,
    reason: "Hot water turns alumina into boehmite.",
  },
  Clause {
    number: 5,
    when: [one_of(metal, ["Ru"])],
    kind: :requires,
    then: one_of(solvent, ["Water", "Ethanol"]),
    reason: "Ruthenium needs a protic solvent.",
  },
  Clause {
    number: 6,
    when: [one_of(support, ["Resin"])],
    kind: :requires,
    then: one_of(solvent, ["Toluene", "THF"]),
    reason: "The beads have to swell.",
  },
]

pub fn example_study() -> Study {
  factors: List<Factor> = [metal, support, temperature, solvent]
  study = Study { title: "Furfural hydrogenation screen", factors, clauses: example_clauses }
  changed(study, :shorten) catch _ { panic("the example is well formed") }
}

fn factor(id: Id, name: Str, names: [Str]) -> Factor {
  Factor {
    id,
    name,
    settings: List.filled_by(names.size, at => Setting { id: id * 10 + at, name: names[at] }),
  }
}

fn one_of(of: Factor, names: [Str]) -> Condition {
  chosen = of.settings.filter(setting => names.has(setting.name))
  Condition { factor: of.id, settings: chosen.map(setting => setting.id) }
}
