import csv
import ./fixtures { Choices, csv_from, header, survey_of, unit_ions }

test "a cell is quoted only if it holds a comma, a quote or a line break" {
  expect line(["a,b", "a\"b", "a\nb", "a\rb"]) == "\"a,b\",\"a\"\"b\",\"a\nb\",\"a\rb\"\n"
  expect line(["", "a b;\t'", "\u{feff}a", "=1", "-1"]) == ",a b;\t',\u{feff}a,=1,-1\n"
}

test "any cells are read back as they were" (cells: List<Text>) {
  row = [Text("site"), "1"] + cells
  expect csv.rows(line(row), ',') == [row]
}

test "a long name or note isn't cut short" {
  name = "n".repeat(300)
  reason = "no value for {"Fe ".repeat(100)}"
  sample = survey_of("Weir,2026-01-01,1,1,1,1,1,1").sites[0].samples[0]
  site = Site(name, [Sample { ..sample, analysis: :incomplete(reason) }])
  expect csv.rows(table_csv([], [site], 5, none), ',')[1]
    == [name, "1", "2026-01-01", "", "", "", "Incomplete, so not plotted: {reason}"]
}

test "a change has three decimals, with a half rounded away from 0, and is never -0.000" {
  expect [-0.0, -0.0004999, 0.0004999, -0.0005, 1.0005, 1.0 - 2.0005, -42.0].map(
    change => change_text(change)
  ) == ["0.000", "0.000", "0.000", "-0.001", "1.001", "-1.001", "-42.000"]
}

test "a change is exact even for an ion so heavy that rounding its charge would show" {
  listed = csv_from(
    "{unit_ions}Humate,50000,-1",
    header.replace("\n", ",Humate\n") + """
      Adit,2026-01-01,0,8,0,0,8,0,0.04
      Spring,2026-01-01,4,0,0,4,0,0,8.02
      Weir,2026-01-01,3,2,0,3,2,0,5.012
      """,
    Choices { mix: ("Adit", "Spring") },
  )
  expect listed.ends_with(",0.000,-1.013\n")
}
