// Phrases that several questions share.

// Returns "2 completed trials, 1 running trial and 3 results", leaving out any count of zero. Each
// count comes with its noun's singular and plural.
pub fn counted(counts: [(Int, Str, Str)]) -> Text {
  var parts: List<Text> =
    counts.filter(((count, _, _)) => count > 0).map(((count, one, many)) => count.with_noun(one, many))
  last = parts.pop() else return ""
  if parts.is_empty() { last } else { "{parts.join(", ")} and {last}" }
}
