import csv
import ./fixtures { survey_of }

test "a cell is quoted only if it holds a comma, a quote or a line break" {
  expect line(["a,b", "a\"b", "a\nb", "a\rb"]) == "\"a,b\",\"a\"\"b\",\"a\nb\",\"a\rb\"\n"
  expect line(["", "a b;\t'", "\u{feff}a", "=1", "-1"]) == ",a b;\t',\u{feff}a,=1,-1\n"
}

test "any cells are read back as they were" (cells: List<Text>) {
  row = [Text("site"), "1"] + cells
  expect csv.rows(line(row), ',') == [row]
}

test "a long name or note isn't cut short" {
  name = "n".repeat(300)
  reason = "no value for {"Fe ".repeat(100)}"
  sample = survey_of("Weir,2026-01-01,1,1,1,1,1,1").sites[0].samples[0]
  site = Site(name, [Sample { ..sample, analysis: :incomplete(reason) }])
  expect csv.rows(table_csv([], [site], 5, none), ',')[1]
    == [name, "1", "2026-01-01", "", "", "", "Incomplete, so not plotted: {reason}"]
}
