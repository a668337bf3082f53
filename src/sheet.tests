// The names of the columns, and then the cells of each row.
fn read_all(text: Str) -> List<List<Text>> {
  var rows = open(text), found: List<List<Text>> = [copy rows.column_names()]
  while rows.next_row() {
    found.push(List.filled_by(found[0].size, column => Text(rows.cell(column))))
  }

  found
}

type Place = Int where 0 <= it <= 3
type Blank = Int where 0 <= it < 4

const blanks: List<Text> = ["", " \t", "\"\"", "\u{a0}"]

// Puts rows of empty cells, as many and as wide as they're drawn, around the three lines.
fn with_empty_rows(lines: [Str; 3], empty_rows: [(Place, List<Blank>)]) -> List<Text> {
  var padded = List<Text>()
  for place in 0..=3 {
    for (at, cells) in empty_rows {
      if at == place { padded.push(cells.map(blank => blanks[blank]).join(",")) }
    }

    if place < 3 { padded.push(lines[place]) }
  }

  padded
}

test "empty rows change nothing, wherever they are and however wide" (
  empty_rows: List<(Place, List<Blank>)>,
) {
  lines = with_empty_rows(["a,b,c", "1,2,3", ",,4"], empty_rows)
  expect read_all(lines.join("\n")) == [["a", "b", "c"], ["1", "2", "3"], ["", "", "4"]]
}

test "among empty rows, a mistake is still refused, with its own line" (
  empty_rows: List<(Place, List<Blank>)>,
) {
  (heading, row) = each(("a,b,c", "4"), ("a,b,c", ",,,4"), ("a,b,c", "4,5,6,"), ("a,b, A", "4,5,6"))
  lines = with_empty_rows([heading, "1,2,3", row], empty_rows)
  wrong = lines.find(if heading == "a,b,c" { row } else { heading }) else panic("it's there")
  expect read_all(lines.join("\n")) fails Mistake { line: some(line), .. } and line == wrong + 1
}
