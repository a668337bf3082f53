import ./fixtures { between }

fn lines_of(names: [Text]) -> List<Text> { between(draw(names, 1000).0.text(), "'>", "</text>") }

test "names are parted by commas, unless one of them has a comma" {
  expect lines_of(["Mg", "SO4", "Cl"]) == ["Shares are fitted on Mg, SO4, Cl"]
  expect lines_of(["Na, dissolved", "Cl"]) == ["Shares are fitted on Na, dissolved; Cl"]
}

test "a name that fits on a line isn't broken" {
  expect lines_of(["Total dissolved magnesium", "Total dissolved sulfate", "Total chloride"]) == [
    "Shares are fitted on Total dissolved magnesium, Total dissolved sulfate,",
    "Total chloride",
  ]
}

type WordSize = Int where 1 <= it <= 200

test "however long the names are, all of each is printed within the page" (
  sizes: List<(WordSize, WordSize)>,
  is_wide: Bool,
) {
  letter = if is_wide { "川" } else { "W" }
  names = [Text("Cl")] + sizes.map(((a, b)) => "{letter.repeat(a)} {"n".repeat(b)}")
  lines = lines_of(names)
  expect lines.join("").replace(" ", "") == "Sharesarefittedon{names.join(",").replace(" ", "")}"
  expect lines.all(line => 0 < 13 * unicode.display_width(line) <= 1020)
  expect draw(names, 1000).1 == 1000 + 24 * lines.size
}

expect not draw(["<script>", "Cl"], 1000).0.text().contains("<script")
