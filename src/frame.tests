import ./fixtures { unit_ions, water_of }

type Part = Int where 0 <= it <= 100

// Splits 100 into three at two cuts.
fn thirds(a: Part, b: Part) -> List<Int> { [min(a, b), (a - b).abs(), 100 - max(a, b)] }

test "following a mark's grid line to an axis reads off its share" (
  a: Part,
  b: Part,
  c: Part,
  d: Part,
) {
  percents = thirds(a, b) + thirds(c, d)
  [cations, anions, both] = piper.points(water_of(percents))
  for index, edge in triangle_axes + diamond_axes {
    mark = if index < 3 { cations } else if index < 6 { anions } else { both }
    tick = edge.tick(edge.corners.sum(corner => percents[Int(corner)]))
    expect (mark.along - tick.along) * edge.outward.up == (mark.up - tick.up) * edge.outward.along
  }
}

test "the axes name every ion that they count" {
  drawn = draw(ions.parse("{unit_ions}Fe,55.8,2\nK,39.1,1"))
  label =
    each(">← Ca<", ">Mg + Fe →<", ">Na + K →<", ">← HCO3<", ">SO4 + Cl →<", ">← Ca + Mg + Fe<")
  expect drawn.text().contains(label)
}

test "the edges are equally long, and the diamond is above the middle" {
  for edge in triangle_axes + diamond_axes {
    expect pixel(edge.from).distance_to(pixel(edge.to)).round_to(6) == 420.0
  }

  expect "{pixel(calcium)} {pixel(chloride)} {pixel(diamond_top)}" == "88,900 1012,900 550,99.79"
}
