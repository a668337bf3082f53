import ./fixtures { header, survey_of, unit_ions, water_of }

fn analysis_of(cells: Str) -> Analysis {
  survey_of("Weir,2026-01-01,{cells}").sites[0].samples[0].analysis
}

// Rows.

test "samples are gathered by site, however it's capitalized, and put in date order" {
  sites = survey_of("""
    Weir,2026-03-01,1,0,0,1,0,0
    Adit,2026-02-01,2,0,0,1,0,0
    weir ,2025-12-31,3,0,0,1,0,0
    WEIR,2026-03-01,4,0,0,1,0,0
    """).sites
  expect sites.map(site => site.name) == ["Weir", "Adit"]
  expect sites[0].samples.map(sample => "{sample.date}")
    == ["2025-12-31", "2026-03-01", "2026-03-01"]
  expect sites[0].samples.map(sample => sample.analysis)
    == [3, 1, 4].map(calcium => Analysis.complete(water_of([
      calcium * 1_000_000,
      0,
      0,
      1_000_000,
      0,
      0,
    ])))
}

test "the samples after an empty row are still read" {
  good = "Weir,2026-01-01,1,1,1,1,1,1"
  expect survey_of("{good}\n{each("", ",,,,,,,", " ,,,,,,, ")}\n{good}").sites[0].samples.size == 2
}

test "an empty row above the header, or a line of spaces, is skipped" {
  good = "Weir,2026-01-01,1,1,1,1,1,1"
  file = each(",,,,,,,\n{header}{good}", "{header}{good}\n ")
  expect parse(file, ions.parse(unit_ions)) == survey_of(good)
}

test "a row that can't be read stops the run, and is never skipped" {
  row = each("1,1,1,1,1", "1,1,1,1,1,1,1", "1,1,1,1,1,\"1")
  good = "Weir,2026-01-01,1,1,1,1,1,1"
  expect survey_of("{good}\nWeir,2026-01-02,{row}\n{good}") fails Mistake { line: 3, .. }
}

test "other mistakes say what's wrong" {
  expect analysis_of("9e5,0,0,9e5,0,0") fails Mistake {
    line: 2,
    message: "the ions add up to more than any water can hold",
  }

  expect survey_of("Weir,2026-02-30,1,1,1,1,1,1") fails Mistake {
    line: 2,
    message: "'2026-02-30' isn't a date such as 2026-03-14",
  }

  expect survey_of(",2026-02-03,1,1,1,1,1,1") fails Mistake {
    line: 2,
    message: "the sample has no site",
  }

  expect survey_of("") fails Mistake { line: none, message: "there are no samples" }
  expect parse("site,date,Ca,Mg,Na,HCO3,S04,Cl", ions.parse(unit_ions)) fails Mistake {
    line: none,
    message: "there's no column named 'SO4'",
  }
}

// Columns.

test "columns are found by name, and the others are reported" {
  found = parse(
    "cl,SO4,pH,HCO3,Date,Na,Mg,Ca,Site,\n6,5,7.1,4,2026-01-01,3,2,1,Weir,",
    ions.parse(unit_ions),
  )
  expect found.sites[0].samples[0].analysis == analysis_of("1,2,3,4,5,6")
  expect found.unused_columns == ["ph"]
}

data Extra { is_named: Bool, is_filled: [Bool; 3] }

test "an extra column is reported unless it's wholly empty, and changes no sample" (
  extras: List<Extra>,
) {
  good = List.filled(3, Text("Weir,2026-01-01,1,2,3,4,5,6"))
  var heading = Text(header.trim_end()), rows = copy good, expected = List<Text>()
  for at, extra in extras {
    heading.add(if extra.is_named { ",extra {at}" } else { ", " })
    for row, is_filled in extra.is_filled {
      rows[row].add(if is_filled { ",9" } else { ", " })
    }

    if extra.is_named {
      expected.push("extra {at}")
    } else if extra.is_filled.has(true) {
      expected.push("column {at + 9} (no name)")
    }
  }

  found = parse("{heading}\n{rows.join("\n")}", ions.parse(unit_ions))
  expect found.unused_columns == expected
  expect found.sites == survey_of(good.join("\n")).sites
}

test "two columns for one ion are refused, however they're spelled" {
  repeated = each("Ca", "ca", " CA ")
  file = "site,date,Ca,Mg,Na,HCO3,SO4,Cl,{repeated}\nWeir,2026-01-01,1,1,1,1,1,1,9"
  expect parse(file, ions.parse(unit_ions)) fails Mistake {
    line: 1,
    message: "two columns have the same name",
  }
}

test "an ion can't be read from the column of sites" {
  file = "{header}7,2026-01-01,1,1,1,1,1,1"
  expect parse(file, ions.parse("{unit_ions}Site,1,1")) fails Mistake {
    line: none,
    message: "the ion 'Site' needs a column of its own: rename it in the ion table",
  }
}

// Values.

test "a value below the detection limit is 0, but a blank is not" {
  expect analysis_of("1,{each("<0.05", "< 2")},1,1,1,1") == analysis_of("1,0,1,1,1,1")
  expect analysis_of("1,,1,1, ,1") == :incomplete("no value for Mg, SO4")
}

test "a trace of an ion counts, down to a millionth of a meq/L" {
  (cell, charge) = each(("0.000001", 1), ("0.0004", 400), ("2.5E-2", 25_000))
  expect analysis_of("0,{cell},0,0,{cell},0") == :complete(water_of([0, charge, 0, 0, charge, 0]))
}

test "a blank is named even if it leaves the sample with no charge of one sign" {
  expect analysis_of(",0,0,1,1,1") == :incomplete("no value for Ca")
  expect analysis_of(",,,,,") == :incomplete("no value for Ca, Mg, Na, HCO3, SO4, Cl")
}

test "a sample without charge of both signs is incomplete" {
  expect analysis_of("0,0,<1,1,1,1") == :incomplete("no positive ions")
  expect analysis_of("1,1,1,0,0,0") == :incomplete("no negative ions")
}

test "a cell that can't be a concentration is refused, even in an incomplete sample" {
  cell = each("-1", "<-1", "abc", "<", "NaN", "inf", "1e300", ">5", "\"1,5\"")
  expect analysis_of("{each("", "1")},{cell},1,1,1,1") fails Mistake { line: 2, .. }
}

test "a sample that's too concentrated is refused, even if it's incomplete" {
  expect analysis_of("9e5,,0,9e5,0,0") fails Mistake {
    line: 2,
    message: "the ions add up to more than any water can hold",
  }

  expect analysis_of("5e5,,0,5e5,0,0") == :incomplete("no value for Mg")
}
