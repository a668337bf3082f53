import ./fixtures { survey_of, water_of }

fn percent(along: Int, up: Int) -> Point { Point { along: along * 10_000, up: up * 10_000 } }

test "pure salts are at the diamond's corners" {
  expect points(water_of([1, 0, 0, 1, 0, 0])) == [percent(0, 0), percent(120, 0), percent(0, 120)]
  expect points(water_of([0, 1, 0, 0, 1, 0]))
    == [percent(0, 100), percent(120, 100), percent(0, 220)]
  expect points(water_of([0, 0, 1, 0, 0, 1]))
    == [percent(100, 0), percent(220, 0), percent(100, 120)]
  expect points(water_of([0, 0, 1, 1, 0, 0]))
    == [percent(100, 0), percent(120, 0), percent(100, 20)]
}

test "diluting a sample doesn't move it" {
  factor = each(1, 7, 1_000_000)
  expect points(water_of([5, 3, 2, 1, 6, 3].map(charge => charge * factor)))
    == [percent(20, 30), percent(150, 60), percent(20, 190)]
}

test "a flagged sample still gets its three marks, and an incomplete one gets none" {
  samples = survey_of("Weir,2026-01-01,2,0,0,1,0,0\nWeir,2026-01-02,1,,0,1,0,0").sites[0].samples
  expect marks(samples[0], 4, 1, 5).map(mark => mark.look)
    == List.filled(3, Look { site: 4, number: 1, is_flagged: true })
  expect marks(samples[1], 4, 2, 5).is_empty()
}
