// How the names of sites and ions are matched.
import server/scenarios
import ../fixtures { header }
import ../readback { row_texts }
import ./inputs { round_csv_header, round_ions }
import ./tool { expect_csv, piper, refusal, with_tool, write_inputs }

const misspaced_rows = """
  Main adit,2025-01-10,200,120,23,0,960,35.5
  Main  adit,2026-01-10,110,60,23,30.5,480,35.5
  Upstream,2026-01-10,20,0,23,61,0,35.5
  Weir,2026-01-10,65,30,23,45.75,240,35.5
  """

const adit_history = """
  OLD,2025-01-10,200,120,23,0,960,35.5
  NEW,2026-01-10,110,60,23,30.5,480,35.5
  Upstream,2026-01-10,20,0,23,61,0,35.5
  """

// The rest of a row that's half the adit's newer water, as it's given and as the CSV lists it.
const half_adit = "65,30,23,45.75,240,35.5"
const listed_half = "6.750,6.750,0.00,,,50.0,0.00,,2026-01-10,2026-01-10{",0.000".repeat(6)}"

fn expect_one_adit(svg: Str) {
  expect readback.site_legend(svg).map(entry => entry.label) == ["Main adit", "Upstream", "Weir"]
  expect readback.tracks(svg).map(track => track.stops.size) == [2, 2, 2]
  expect row_texts(svg).last()
    == "1 | 2026-01-10 | 6.750 | 6.750 | 0.00% | 50.0% | 0.00% | 2026-01-10 and 2026-01-10"
}

test "a doubled space doesn't split a site" with scenarios {
  with_tool(() => {
    write_inputs(round_ions, header + misspaced_rows)
    expect_one_adit(piper("--mix 'Main adit' Upstream").stdout)
    expect piper("--mix 'Main adit' 'Main  adit'")
      == refusal(1, "--mix: the two sources are the same site")
    expect piper("--mix Mainadit Upstream") == refusal(1, "--mix: no site is named 'Mainadit'")
  })
}

test "a tab, a line break or a non-breaking space in a name matches a space" with scenarios {
  with_tool(() => {
    write_inputs(
      round_ions.replace("HCO3", "Total alkalinity"),
      header.replace("HCO3", "\"Total\nalkalinity\"")
        + misspaced_rows.replace("Main  adit", "MAIN\tadit"),
    )
    result = piper("--mix 'Main\u{a0}adit' Upstream")
    expect result.stderr == ""
    expect_one_adit(result.stdout)
  })
}

test "a Turkish name in capitals is the same site" with scenarios {
  with_tool(() => {
    write_inputs(
      round_ions,
      header + adit_history.replace("OLD", "Kızıl").replace("NEW", "KIZIL") + """

        Weir,2026-01-10,{half_adit}
        Derin galeri,2026-01-10,{half_adit}
        DERİN GALERİ,2026-02-10,{half_adit}
        """,
    )
    expect_csv("--mix Kızıl Upstream", [
      round_csv_header,
      "Kızıl,1,2025-01-10,21.000,21.000,0.00,,first,,,,,,,,,,,",
      "Kızıl,2,2026-01-10,11.500,11.500,0.00,,first,,,,,,,,,,,",
      "Upstream,1,2026-01-10,2.000,2.000,0.00,,second,,,,,,,,,,,",
      "Weir,1,2026-01-10,{listed_half}",
      "Derin galeri,1,2026-01-10,{listed_half}",
      "Derin galeri,2,2026-02-10,{listed_half}",
    ])
  })
}

test "a curly apostrophe or an invisible character doesn't split a site, but an accent does"
    with scenarios {
  with_tool(() => {
    write_inputs(
      round_ions,
      header + adit_history.replace("OLD", "Miner's adit").replace("NEW", "Miner’s adit") + """

        Weir,2026-01-10,{half_adit}
        Weir\u{200b},2026-02-10,{half_adit}
        \u{feff}We\u{ad}ir,2026-03-10,{half_adit}
        Wéir,2026-03-10,{half_adit}
        """,
    )
    expect_csv("--mix 'Miner’s adit' Upstream", [
      round_csv_header,
      "Miner's adit,1,2025-01-10,21.000,21.000,0.00,,first,,,,,,,,,,,",
      "Miner's adit,2,2026-01-10,11.500,11.500,0.00,,first,,,,,,,,,,,",
      "Upstream,1,2026-01-10,2.000,2.000,0.00,,second,,,,,,,,,,,",
      "Weir,1,2026-01-10,{listed_half}",
      "Weir,2,2026-02-10,{listed_half}",
      "Weir,3,2026-03-10,{listed_half}",
      "Wéir,1,2026-03-10,{listed_half}",
    ])
  })
}

test "a unit or a remark in an ion's name doesn't move its marks" with scenarios {
  with_tool(() => {
    write_inputs(
      """
        ion,mass,charge
        Ca as CaCO3,100,2
        Mg (Ca-corrected),24,2
        Na,23,1
        Total alkalinity (as CaCO3),50,-1
        SO4,96,-2
        Cl AS CaCO3,50,-1
        Nitrate as CaCO3,50,-1
        """,
      """
        site,date,Ca as CaCO3,Mg (Ca-corrected),Na,Total alkalinity (as CaCO3),SO4,Cl AS CaCO3,Nitrate as CaCO3
        Weir,2026-01-10,100,12,23,50,48,75,25
        """,
    )
    result = piper()
    expect result.stderr == ""
    (axes, marks) = (readback.axes(result.stdout), readback.plotted(result.stdout)[0].marks)
    expect List.filled_by(6, i => (axes[i].title, axes[i].reading_at(marks[i / 3].at).round_to(1)))
      == [
        ("Ca as CaCO3", 50.0),
        ("Mg (Ca-corrected)", 25.0),
        ("Na", 25.0),
        ("Total alkalinity (as CaCO3)", 25.0),
        ("SO4", 25.0),
        ("Cl AS CaCO3 + Nitrate as CaCO3", 50.0),
      ]
  })
}
