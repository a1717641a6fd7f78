import ./factors { Factor, Setting }

// Puts the text in each place where a person's words go, and returns those cells.
fn cells_for(text: Str) -> List<Text> {
  factor = Factor { id: 1, name: text, settings: [Setting { id: 1, name: text }] }
  completed: List<Trial> = [Trial { number: 1, settings: [1], result: text }]
  rows = csv.rows(trial_sheet(Study { title: "Sample", factors: [factor], completed }, []), ',')
  [rows[0][1], rows[1][1], rows[1][3]]
}

test "the CSV writes ratios, ranges and codes as text" (a: u8, b: u8) {
  text = each("{a}:{b}", "{a}-{b}", "{a}/{b}", "{a}E{b}", "0{a}", "{a}.{b}.{a}", "={a}+{b}")
  expect cells_for(text) == List.filled(3, "'{text}")
}

test "the CSV writes names that look like a formula or part of a number as text" {
  text = each("-20 °C", "E1")
  expect cells_for(text) == List.filled(3, "'{text}")
}

test "in the CSV, numbers stay numbers, and words are left alone" (a: u8, b: u8) {
  text = each("{a}", "-{a}", "{a}.{b}", "{a},{b}", "{a}%", "-{a}.{b}%", "{a} °C", "{a},{b}-dioxane")
  expect cells_for(text) == List.filled(3, text)
}
