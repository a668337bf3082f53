// Reads a finished figure or CSV back into what a person would see in it.
import csv
import ./fixtures { between }

pub data Spot { x: F64, y: F64 }

// The figure gives each coordinate to two decimal places.
pub fn Spot.is_at(self, other: Spot) -> Bool {
  (@x - other.x).abs() < 0.01 and (@y - other.y).abs() < 0.01
}

pub fn Spot.distance_to(self, other: Spot) -> F64 { (@x - other.x).hypot(@y - other.y) }

pub fn Spot.halfway_to(self, other: Spot) -> Spot {
  Spot { x: (@x + other.x) / 2.0, y: (@y + other.y) / 2.0 }
}

pub fn are_at(spots: [Spot], expected: [Spot]) -> Bool {
  spots.size == expected.size
    and List.filled_by(spots.size, i => spots[i].is_at(expected[i])).all(is_there => is_there)
}

pub fn number(text: Str) -> F64 {
  text.trim_suffix("%").to_float() else panic("that's a number")
}

// The points in a list or a path, such as "1,2 3,4" or "M1,2L3,4".
fn spots(text: Str) -> List<Spot> {
  text.replace("M", " ").replace("L", " ").words().map(pair => {
    (x, y) = pair.cut(',')
    Spot { x: number(x), y: number(y else "") }
  })
}

fn first_between(text: Str, start: Str, end: Str) -> Text {
  Text((text.cut_text(start).1 else panic("the figure has that part")).cut_text(end).0)
}

fn attribute(element: Str, name: Str) -> Text { first_between(element, " {name}='", "'") }

fn place(element: Str) -> Spot { spots(first_between(element, "translate(", ")"))[0] }

fn angle(element: Str) -> F64 { number(first_between(element, "rotate(", ")")) }

// What's written in the first <text> element.
fn words(element: Str) -> Text {
  first_between(first_between(element, "<text", "/text"), ">", "<")
}

// What tells one site from another.
pub data Symbol { shape: Text, colour: Text }

pub data Mark { at: Spot, symbol: Symbol, number: Text, is_flagged: Bool }

pub fn marks(svg: Str) -> List<Mark> {
  between(svg, "<g class='mark'", "</g>").map(mark => {
    path = first_between(mark, "<path", ">")
    (fill, stroke) = (attribute(path, "fill"), attribute(path, "stroke"))
    is_hollow = fill == "white"
    expect mark.contains("<circle class='flag'") == is_hollow
    expect attribute(first_between(mark, "<text", ">"), "fill") != fill  // Its number can be seen.
    Mark {
      at: place(mark),
      symbol: Symbol { shape: attribute(path, "d"), colour: if is_hollow { stroke } else { fill } },
      number: words(mark),
      is_flagged: is_hollow,
    }
  })
}

// A sample on the diagram. Its projection is the line that shows when it's pointed at.
pub data Plotted { tooltip: Text, marks: List<Mark>, projection: List<Spot> }

pub fn plotted(svg: Str) -> List<Plotted> {
  between(svg, "<g class='sample'>", "\n").map(group => Plotted {
    tooltip: first_between(group, "<title>", "</title>"),
    marks: marks(group),
    projection: spots(first_between(group, "class='projection' d='", "'")),
  })
}

pub data LegendEntry { mark: Mark, label: Text }

fn legend_entries(legend: Str) -> List<LegendEntry> {
  legend.lines().filter(line => line.contains("<g class='mark'")).map(line => {
    (mark, label) = (marks(line)[0], first_between(line, "</g>", "\n"))
    expect (number(attribute(label, "y")) - mark.at.y).abs() < 8.0  // They're side by side.
    LegendEntry { mark, label: words(label) }
  })
}

pub fn site_legend(svg: Str) -> List<LegendEntry> {
  legend_entries(first_between(svg, ">Sites</text>", ">Key</text>"))
}

// The key's marks. An empty line ends it.
pub fn key(svg: Str) -> List<LegendEntry> {
  legend_entries(first_between(svg, ">Key</text>", "\n\n"))
}

// `angle` is in degrees, clockwise from the right.
pub data Arrow { at: Spot, angle: F64 }

// Whether it's within a degree of pointing there.
pub fn Arrow.points_to(self, target: Spot) -> Bool {
  turn = (target.y - @at.y).atan2(target.x - @at.x) - @angle.to_radians()
  turn.cos() > 1.0.to_radians().cos()
}

pub data Track { colour: Text, stops: List<Spot>, arrows: List<Arrow> }

// The links on the diagram, without the key's, which is above it and to its right.
pub fn tracks(svg: Str) -> List<Track> {
  all = between(svg, "<g class='track'", "</g>").map(track => {
    expect attribute(track, "fill") == attribute(track, "stroke")  // The arrows match the line.

    // Unturned, they point right.
    expect between(track, "<path d='", "L").all(tip => tip == "M5,0")
    Track {
      colour: attribute(track, "stroke"),
      stops: spots(attribute(track, "points")),
      arrows: between(track, "<path", ">")
        .map(arrow => Arrow { at: place(arrow), angle: angle(arrow) }),
    }
  })

  all.filter(track => track.stops[0].x < 770.0 or track.stops[0].y > 300.0)
}

pub fn panels(svg: Str) -> List<List<Spot>> {
  between(svg, "class='panel' points='", "'").map(corners => spots(corners))
}

// A grid line, which starts at its axis, and the number that's written nearest to that end.
pub data GridLine { from: Spot, to: Spot, percent: F64 }

// The arrow is the one in the title. It's placed on the axis, and the title is moved off from
// there.
pub data Axis { title: Text, title_at: Spot, arrow: Arrow, lines: List<GridLine> }

pub fn axes(svg: Str) -> List<Axis> {
  between(svg, "<path class='grid'", "\n").map(axis => {
    ends = spots(attribute(axis, "d"))
    numbers = between(axis, "<text class='tick'", "/text>")
    lines = ends.chunks(2).map(pair => {
      nearest =
        numbers.min_by(text => place(text).distance_to(pair[0])) else panic("it has numbers")
      expect place(nearest).distance_to(pair[0]) < 20.0
      GridLine { from: pair[0], to: pair[1], percent: number(first_between(nearest, ">", "<")) }
    })

    heading = first_between(axis, "<text class='axis'", "/text>")
    title = first_between(heading, ">", "<")
    expect title.starts_with("← ") != title.ends_with(" →")
    expect angle(heading).abs() < 90.0  // It isn't upside down.
    turn = if title.starts_with("← ") { 180.0 } else { 0.0 }
    (origin, slant) = (place(heading), angle(heading).to_radians())
    down = number(attribute(heading, "y"))
    Axis {
      title: title.trim_prefix("← ").trim_suffix(" →"),
      title_at: Spot { x: origin.x - down * slant.sin(), y: origin.y + down * slant.cos() },
      arrow: Arrow { at: origin, angle: angle(heading) + turn },
      lines,
    }
  })
}

// How far the spot is from the line, in pixels. The sign says on which side.
pub fn Spot.offset_from(self, from: Spot, to: Spot) -> F64 {
  ((@x - from.x) * (to.y - from.y) - (@y - from.y) * (to.x - from.x)) / from.distance_to(to)
}

// The percentage at a spot, going by the grid lines on each side of it or the nearest two.
pub fn Axis.reading_at(self, spot: Spot) -> F64 {
  by_distance = @lines.sorted_by(line => spot.offset_from(line.from, line.to).abs())
  [near, far] = by_distance[..2] else panic("that's two")
  (a, b) = (spot.offset_from(near.from, near.to), spot.offset_from(far.from, far.to))
  near.percent + (far.percent - near.percent) * a / (a - b)
}

// The ends of the lines along which the sources' blends lie, two for each.
pub fn mixing_lines(svg: Str) -> List<Spot> { spots(first_between(svg, "class='mixing' d='", "'")) }

// `filled` is the part of its length that's coloured, from 0 to 1.
pub data Bar { filled: F64, colour: Text }

fn bar(row: Str) -> Bar? {
  [back, front] = between(row, "<rect", ">") else return none
  expect attribute(back, "x") == attribute(front, "x")
  filled = number(attribute(front, "width")) / number(attribute(back, "width"))
  Bar { filled, colour: attribute(front, "fill") }
}

fn without_tooltip(element: Str) -> Text {
  expect element.contains("<title>") == element.contains("…<title>")  // Only cut text has one.
  "{element.cut_text("<title>").0}{element.cut_text("</title>").1 else ""}"
}

// A row of the table. Its cells leave out the mark's number, and `columns` has the x of each.
pub data Row { y: F64, marks: List<Mark>, cells: List<Text>, columns: List<Text>, bar: Bar? }

pub fn rows(svg: Str) -> List<Row> {
  between(svg, "<g class='row'", "\n").map(row => {
    texts = row.split_text("<text")[1..].filter(text => not text.contains(" font-size="))
    Row {
      y: place(row).y,
      marks: marks(row),
      cells: texts.map(text => first_between(without_tooltip(text), ">", "<")),
      columns: texts.map(text => attribute(text, "x")),
      bar: bar(row),
    }
  })
}

// The same rows as a person reads them: any mark's number, and then the cells, parted by " | ".
pub fn row_texts(svg: Str) -> List<Text> {
  rows(svg).map(row => (row.marks.map(mark => mark.number) + row.cells).join(" | "))
}

pub fn page_height(svg: Str) -> F64 {
  expect attribute(svg, "viewBox") == "0 0 {attribute(svg, "width")} {attribute(svg, "height")}"
  number(attribute(svg, "height"))
}

// The y and the words of each line that names the tracers.
pub fn caption(svg: Str) -> List<(F64, Text)> {
  lines = svg.cut_text("<g class='row'").0.lines()
  start = lines.find_where(line => line.contains(">Shares are fitted on")) else return []
  lines[start..].map(line => (number(attribute(line, "y")), words(line)))
}

// A sample's line of the CSV. Without --mix, the cells from `source` on are empty.
pub data Line {
  site: Text,
  number: Text,
  date: Text,
  positive: Text,
  negative: Text,
  imbalance: Text,
  note: Text,
  source: Text,
  share: Text,
  misfit: Text,
  worst_ion: Text,
  first_date: Text,
  second_date: Text,
  changes: List<Text>,
}

// The reader fails if a line isn't as wide as the header.
pub fn csv_lines(text: Str) -> List<Line> {
  var reader = csv.named_reader(text, ','), lines = List<Line>()
  while reader.next() {
    lines.push(Line {
      site: cell(reader, "site"),
      number: cell(reader, "number"),
      date: cell(reader, "date"),
      positive: cell(reader, "positive_meq_l"),
      negative: cell(reader, "negative_meq_l"),
      imbalance: cell(reader, "imbalance_pct"),
      note: cell(reader, "note"),
      source: cell(reader, "source"),
      share: cell(reader, "share_pct"),
      misfit: cell(reader, "misfit_pct"),
      worst_ion: cell(reader, "worst_ion"),
      first_date: cell(reader, "first_date"),
      second_date: cell(reader, "second_date"),
      changes: reader.names
        .filter(name => name.ends_with(" change"))
        .map(name => cell(reader, name)),
    })
  }

  lines
}

fn cell(reader: csv.Reader, heading: Str) -> Text { reader.get(heading) else "" }
