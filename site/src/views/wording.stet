// Phrases that several parts of the page share.

// Returns "Metal, Support and Solvent".
pub fn joined(parts: [Text]) -> Text {
  last = parts.last() else return ""
  if parts.size == 1 { last } else { "{parts[..parts.size - 1].join(", ")} and {last}" }
}

// Returns "2 completed trials and 1 result", leaving out any count of zero. Each count comes with
// its noun's singular and plural.
pub fn counted(counts: [(Int, Str, Str)]) -> Text {
  nonzero = counts.filter(((count, _, _)) => count > 0)
  joined(nonzero.map(((count, one, many)) => count.with_noun(one, many)))
}
