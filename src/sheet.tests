import random

// The names of the columns, and then the cells of each row.
fn read_all(text: Str) -> List<List<Text>> {
  var rows = open(text), found: List<List<Text>> = [rows.columns.map(column => column.name)]
  while rows.next_row() {
    found.push(List.filled_by(found[0].size, column => Text(rows.cell(column))))
  }

  found
}

type Place = Int where 0 <= it <= 3
type Blank = Int where 0 <= it < 4

const blanks: List<Text> = ["", " \t", "\"\"", "\u{a0}"]

// Puts rows of empty cells, as many and as wide as they're drawn, around the three lines.
fn with_empty_rows(lines: [Str; 3], empty_rows: [(Place, List<Blank>)]) -> List<Text> {
  var padded = List<Text>()
  for place in 0..=3 {
    for (at, cells) in empty_rows {
      if at == place { padded.push(cells.map(blank => blanks[blank]).join(",")) }
    }

    if place < 3 { padded.push(lines[place]) }
  }

  padded
}

test "empty rows change nothing, wherever they are and however wide" (
  empty_rows: List<(Place, List<Blank>)>,
) {
  lines = with_empty_rows(["a,b,c", "1,2,3", ",,4"], empty_rows)
  expect read_all(lines.join("\n")) == [["a", "b", "c"], ["1", "2", "3"], ["", "", "4"]]
}

test "among empty rows, a mistake is still refused, with its own line" (
  empty_rows: List<(Place, List<Blank>)>,
) {
  (heading, row) = each(("a,b,c", "4"), ("a,b,c", ",,,4"), ("a,b,c", "4,5,6,"), ("a,b, A", "4,5,6"))
  lines = with_empty_rows([heading, "1,2,3", row], empty_rows)
  wrong = lines.find(if heading == "a,b,c" { row } else { heading }) else panic("it's there")
  expect read_all(lines.join("\n")) fails Mistake { line: some(line), .. } and line == wrong + 1
}

// A cell as it's typed. The last is a ditto mark.
const typed_cells: List<Text> = ["x", "x", "x", "", "\"x, y\"", "\"x\ny\"", "\"\"\"\"", "\"", "\""]

test "wherever ditto marks are typed, every row is read or the file is refused" {
  var rng = random.new(1), read_count = 0
  for _ in 0..100_000 {
    (width, height) = (2 + rng.below(3), 2 + rng.below(3))
    rows = List.filled_by(height, at => {
      var cells = List.filled_by(width, _ => typed_cells[rng.below(typed_cells.size)])
      cells[rng.below(width)] = "row {at}"
      cells.join(",")
    })

    text = rows.join(if rng.below(2) == 0 { "\n" } else { "\r\n" })
    found = read_all(text) catch _ { continue }

    // Marks that change the header's width make another valid file, which no reader could refuse.
    if found[0].size != width { continue }
    expect (text, found.size) == (text, height)
    read_count += 1
  }

  expect read_count > 5000
}

fn is_stray_quote(text: Str, line: Int) -> Bool {
  _ = read_all(text) catch mistake {
    return mistake.line == line and mistake.message.contains("stray quote")
  }

  false
}

test "a row is refused just if two of its lines have a whole row's commas" {
  var rng = random.new(1), refused_count = 0
  for _ in 0..2000 {
    width = 2 + rng.below(4)
    cells = List.filled_by(width, _ => {
      "x" + List.filled_by(rng.below(4), _ => if rng.below(3) == 0 { "\ny" } else { ",y" }).join("")
    })

    heading = List.filled_by(width, column => "column {column}")
    row = cells.map(cell => "\"{cell}\"").join(",")
    text = "{heading.join(",")}\n\n{row}\n"
    if row.lines().count(line => line.count(",") >= width - 1) >= 2 {
      expect is_stray_quote(text, 3)
      refused_count += 1
    } else {
      expect read_all(text) == [heading, cells]
    }
  }

  expect 200 < refused_count < 1800
}

test "a stray quote is blamed on the row that it's in, whatever closes it" {
  closing = each("5,\"", "\",6", "5,12\"", "5,\"x, y\"", "5,\" ")
  expect is_stray_quote("a,b\n1,\"\n3,4\n{closing}\n7,8", 2)
  expect is_stray_quote("a,\"\n3,4\n5,\"\n7,8", 1)
}

test "a stray quote isn't blamed for an empty row above the header, or a header that's unreadable" {
  expect read_all("\"\n\n\"\na,b\n1,2") == [["a", "b"], ["1", "2"]]
  expect read_all("a,\"\n1,2\n3,4") fails Mistake { message, .. } and not message.contains("stray")
}

test "ditto marks are found even if a cell's own line break has split their row" {
  start = "a,b,c\n1,\"Main\nadit\",\"\n"
  expect is_stray_quote("{start}4,Weir,\"", 2)
  expect is_stray_quote("a,b,c,d\n1,\"x\ny\",\",4\n5,\",\",\"", 2)
  expect read_all("{start}rain, wind, ice\"")[1] == ["1", "Main\nadit", "rain, wind, ice"]
}

type Piece = Int where 0 <= it < 7

test "any mix of quotes, commas and line ends is read or refused on one of its lines" (
  pieces: List<Piece>,
) {
  text =
    "a,b\n" + pieces.map(piece => ["\"", ",", "\n", "\r\n", "\r", "x", "\u{feff}"][piece]).join("")
  _ = read_all(text) catch mistake {
    expect mistake.line is some(line) and 2 <= line <= text.lines().size
    return
  }
}
