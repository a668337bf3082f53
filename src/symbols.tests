import ./readback { Mark }

fn mark_of(site: Size, number: Int) -> Mark {
  drawn = draw_mark(Look { site, number, is_flagged: false }, Pixel(0, 0))
  readback.marks(drawn.text())[0]
}

test "40 sites go by before a symbol repeats" {
  expect Set.of(List.filled_by(40, site => mark_of(site, 1).symbol)).size == 40
  expect mark_of(40, 1) == mark_of(0, 1)
}

test "a mark shows all of its number, however long" {
  number = each(9, 99, 100, 999, 1000, 10_080)
  expect mark_of(0, number).number == "{number}"
}
