// Reads a finished figure back into what a person would see in it.
import ./fixtures { between }

pub data Spot { x: F64, y: F64 }

// The figure gives each coordinate to two decimal places.
pub fn Spot.is_at(self, other: Spot) -> Bool {
  (@x - other.x).abs() < 0.01 and (@y - other.y).abs() < 0.01
}

pub fn Spot.distance_to(self, other: Spot) -> F64 { (@x - other.x).hypot(@y - other.y) }

pub fn Spot.halfway_to(self, other: Spot) -> Spot {
  Spot { x: (@x + other.x) / 2.0, y: (@y + other.y) / 2.0 }
}

pub fn are_at(spots: [Spot], expected: [Spot]) -> Bool {
  spots.size == expected.size
    and List.filled_by(spots.size, i => spots[i].is_at(expected[i])).all(is_there => is_there)
}

pub fn number(text: Str) -> F64 {
  text.trim_suffix("%").to_float() else panic("that's a number")
}

// The points in a list or a path, such as "1,2 3,4" or "M1,2L3,4".
fn spots(text: Str) -> List<Spot> {
  text.replace("M", " ").replace("L", " ").words().map(pair => {
    (x, y) = pair.cut(',')
    Spot { x: number(x), y: number(y else "") }
  })
}

fn first_between(text: Str, start: Str, end: Str) -> Text {
  Text((text.cut_text(start).1 else panic("the figure has that part")).cut_text(end).0)
}

fn attribute(element: Str, name: Str) -> Text { first_between(element, " {name}='", "'") }

fn place(element: Str) -> Spot { spots(first_between(element, "translate(", ")"))[0] }

fn angle(element: Str) -> F64 { number(first_between(element, "rotate(", ")")) }

// What's written in the first <text> element.
fn words(element: Str) -> Text {
  first_between(first_between(element, "<text", "/text"), ">", "<")
}

// What tells one site from another.
pub data Symbol { shape: Text, colour: Text }

pub data Mark { at: Spot, symbol: Symbol, number: Text, is_flagged: Bool }

fn marks(svg: Str) -> List<Mark> {
  between(svg, "<g class='mark'", "</g>").map(mark => {
    path = first_between(mark, "<path", ">")
    (fill, stroke) = (attribute(path, "fill"), attribute(path, "stroke"))
    is_hollow = fill == "white"
    expect mark.contains("<circle class='flag'") == is_hollow
    expect attribute(first_between(mark, "<text", ">"), "fill") != fill  // Its number can be seen.
    Mark {
      at: place(mark),
      symbol: Symbol { shape: attribute(path, "d"), colour: if is_hollow { stroke } else { fill } },
      number: words(mark),
      is_flagged: is_hollow,
    }
  })
}

// A sample on the diagram. Its projection is the line that shows when it's pointed at.
pub data Plotted { tooltip: Text, marks: List<Mark>, projection: List<Spot> }

pub fn plotted(svg: Str) -> List<Plotted> {
  between(svg, "<g class='sample'>", "\n").map(group => Plotted {
    tooltip: first_between(group, "<title>", "</title>"),
    marks: marks(group),
    projection: spots(first_between(group, "class='projection' d='", "'")),
  })
}

pub data LegendEntry { mark: Mark, label: Text }

fn legend_entries(legend: Str) -> List<LegendEntry> {
  legend.lines().filter(line => line.contains("<g class='mark'")).map(line => {
    LegendEntry { mark: marks(line)[0], label: words(first_between(line, "</g>", "\n")) }
  })
}

pub fn site_legend(svg: Str) -> List<LegendEntry> {
  legend_entries(first_between(svg, ">Sites</text>", ">Key</text>"))
}

// `angle` is in degrees, clockwise from the right.
pub data Arrow { at: Spot, angle: F64 }

// Whether it's within a degree of pointing there.
pub fn Arrow.points_to(self, target: Spot) -> Bool {
  turn = (target.y - @at.y).atan2(target.x - @at.x) - @angle.to_radians()
  turn.cos() > 1.0.to_radians().cos()
}

pub data Track { colour: Text, stops: List<Spot>, arrows: List<Arrow> }

// The links on the diagram, without the key's, which is above it and to its right.
pub fn tracks(svg: Str) -> List<Track> {
  all = between(svg, "<g class='track'", "</g>").map(track => {
    expect attribute(track, "fill") == attribute(track, "stroke")  // The arrows match the line.

    // Unturned, they point right.
    expect between(track, "<path d='", "L").all(tip => tip == "M5,0")
    Track {
      colour: attribute(track, "stroke"),
      stops: spots(attribute(track, "points")),
      arrows: between(track, "<path", ">")
        .map(arrow => Arrow { at: place(arrow), angle: angle(arrow) }),
    }
  })

  all.filter(track => track.stops[0].x < 770.0 or track.stops[0].y > 300.0)
}

// The ends of the lines along which the sources' blends lie, two for each.
pub fn mixing_lines(svg: Str) -> List<Spot> { spots(first_between(svg, "class='mixing' d='", "'")) }

// `filled` is the part of its length that's coloured, from 0 to 1.
pub data Bar { filled: F64, colour: Text }

fn bar(row: Str) -> Bar? {
  [back, front] = between(row, "<rect", ">") else return none
  expect attribute(back, "x") == attribute(front, "x")
  filled = number(attribute(front, "width")) / number(attribute(back, "width"))
  Bar { filled, colour: attribute(front, "fill") }
}

// A row of the table. Its cells leave out the mark's number, and `columns` has the x of each.
pub data Row { y: F64, marks: List<Mark>, cells: List<Text>, columns: List<Text>, bar: Bar? }

pub fn rows(svg: Str) -> List<Row> {
  between(svg, "<g class='row'", "\n").map(row => {
    texts = row.split_text("<text")[1..].filter(text => not text.contains(" font-size="))
    Row {
      y: place(row).y,
      marks: marks(row),
      cells: texts.map(text => first_between(text, ">", "<")),
      columns: texts.map(text => attribute(text, "x")),
      bar: bar(row),
    }
  })
}

pub fn page_height(svg: Str) -> F64 {
  expect attribute(svg, "viewBox") == "0 0 {attribute(svg, "width")} {attribute(svg, "height")}"
  number(attribute(svg, "height"))
}
