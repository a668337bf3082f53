// These tests run the real main on a simulated machine.
import server/scenarios { CommandResult, check_all_or_nothing, run_command, write_file }
import ./fixtures { between, csv_header, header, mixing_header, unit_ions }
import ./readback { row_texts }

const rows = """
  Adit,2026-01-10,8,10,2,0,19,1
  Spring,2026-01-10,1.4,0.4,0.2,1.6,0.2,0.2
  Weir,2026-01-10,3.05,2.8,0.65,1.2,4.9,0.4
  Weir,2026-02-10,3.05,2.8,0.65,1.2,3.9,0.4
  Weir,2026-03-10,3.05,,0.65,1.2,4.9,0.4
  """

fn with_tool(scene: fn()) {
  samples = header + rows
  scenarios.run(
    main,
    autostart: false,
    files: [("ions.csv", unit_ions), ("in.csv", samples)],
    scene,
  )
}

fn piper(options: Str = "") -> CommandResult { run_command("in.csv --ions ions.csv {options}") }

fn refusal(exit_code: Int, message: Str) -> CommandResult {
  CommandResult { exit_code, stderr: "piper: {message}\n" }
}

test "the figure is printed, or saved with --out" with scenarios {
  with_tool(() => {
    printed = piper()
    expect printed.exit_code == 0 and printed.stdout.starts_with("<svg ")
    expect printed.stdout.count("<g class='sample'>") == 4
    expect piper("-o out.svg") == CommandResult { stderr: printed.stderr }
    expect scenarios.read_file("out.svg") == printed.stdout
  })
}

test "--tolerance decides what's flagged" with scenarios {
  with_tool(() => {
    // A flag is on three marks and in the table, and the key has one of its own.
    expect piper().stdout.count("class='flag'") == 5
    expect piper("--tolerance 8.33").stdout.count("class='flag'") == 5
    expect piper("--tolerance 8.34").stdout.count("class='flag'") == 1
    expect piper("--tolerance {each("-1", "101", "x")}").exit_code == 2
  })
}

test "the limits are 5% and 10% unless they're set" with scenarios {
  with_tool(() => {
    svg = piper("--mix Adit Spring").stdout
    expect svg.contains(">Flagged: imbalance over 5%<") and svg.contains(">of at most 10%<")
  })
}

test "--title names the figure and heads it" with scenarios {
  with_tool(() => {
    (option, title) = each(("", "Piper diagram"), ("--title Carnon", "Carnon"))
    svg = piper(option).stdout
    expect between(svg, "<title>", "<")[0] == title
    expect between(svg, "<text class='title'", "/text>")[0].ends_with(">{title}<")
  })
}

test "--mix gives each other sample a share, or the reason that it has none" with scenarios {
  with_tool(() => {
    write_file(
      "in.csv",
      header + rows + """

        Weir,2026-04-10,3.05,2.8,3.65,1.2,4.9,3.4
        Weir,2026-05-10,16,20,4,0,38,2
        Weir,2026-06-10,0.7,0.2,0.1,0.8,0.1,0.1
        Spring,2026-06-01,1.4,0.4,0.2,1.6,0.2,0.2
        Adit,2027-01-01,1.4,0.4,0.2,1.6,0.2,0.2
        Weir,2027-01-01,1.4,0.4,0.2,1.6,0.2,0.2
        """,
    )
    expect row_texts(piper("--mix Adit Spring").stdout) == [
      "Date | + meq/L | − meq/L | Imbalance | Share of the water from Adit | Misfit | Sources sampled on",
      "Adit (first source)",
      "1 | 2026-01-10 | 20.000 | 20.000 | 0.00%",
      "2 | 2027-01-01 | 2.000 | 2.000 | 0.00%",
      "Spring (second source)",
      "1 | 2026-01-10 | 2.000 | 2.000 | 0.00%",
      "2 | 2026-06-01 | 2.000 | 2.000 | 0.00%",
      "Weir",
      "1 | 2026-01-10 | 6.500 | 6.500 | 0.00% | 25.0% | 0.00% | 2026-01-10 and 2026-01-10",
      "2 | 2026-02-10 | 6.500 | 5.500 | +8.34% | Flagged: its charges disagree by more than 5%",
      "2026-03-10 | Incomplete, so not plotted: no value for Mg",
      "4 | 2026-04-10 | 9.500 | 9.500 | 0.00% | No share: the fit is poor | 34.40% | 2026-01-10 and 2026-06-01",
      "5 | 2026-05-10 | 40.000 | 40.000 | 0.00% | No share: it would be above 100% | 50.00% | 2026-01-10 and 2026-06-01",
      "6 | 2026-06-10 | 1.000 | 1.000 | 0.00% | No share: it would be below 0% | 100.00% | 2026-01-10 and 2026-06-01",
      "7 | 2027-01-01 | 2.000 | 2.000 | 0.00% | No share: the sources are too alike | 2027-01-01 and 2026-06-01",
    ]
    expect row_texts(piper("--mix Spring Adit").stdout)[8].contains("| 75.0% |")
    expect row_texts(piper("--mix Adit Spring --tolerance 9").stdout)[9].contains("| 21.2% |")
    expect row_texts(piper("--mix Adit Spring --max-misfit 40").stdout)[11].contains("| 26.6% |")
  })
}

test "--mix needs two usable sites" with scenarios {
  with_tool(() => {
    expect piper("--mix Adit").exit_code == 2
    expect piper("--mix Adit Shaft") == refusal(1, "--mix: no site is named 'Shaft'")
    expect piper("--mix Adit adit") == refusal(1, "--mix: the two sources are the same site")
    write_file("in.csv", "{header}{rows}\nShaft,2026-01-10,1,1,1,2,2,2")
    expect piper("--mix Shaft Spring")
      == refusal(1, "--mix: every sample from 'Shaft' is flagged or incomplete")
  })
}

test "a mistake in a file names the file and the line" with scenarios {
  with_tool(() => {
    write_file("in.csv", "{header}Weir,2026-01-10,1,1,one,1,1,1")
    expect piper() == refusal(1, "in.csv, line 2: Na is 'one', which isn't a number")
    write_file("ions.csv", "ion,mass")
    expect piper() == refusal(1, "ions.csv: there's no column named 'charge'")
    expect run_command("x --ions ions.csv") == refusal(2, "x: no such file or folder")
  })
}

test "a column that isn't used is pointed out" with scenarios {
  with_tool(() => {
    write_file("in.csv", "Fe,{header}9,Weir,2026-01-10,1,1,1,1,1,1")
    expect piper().stderr == "piper: left out these columns, which aren't in the ion table: fe\n"
  })
}

test "the figure never replaces an input" with scenarios {
  with_tool(() => {
    expect piper("-o {each("in.csv", "./ions.csv")}") == refusal(2, "--out is one of the inputs")
  })
}

test "whatever fails, a saved figure is the old one or the new one" with scenarios {
  with_tool(() => {
    write_file("out.svg", "old")
    check_all_or_nothing("in.csv --ions ions.csv -o out.svg")
  })
}

test "a figure that can't be saved is an error" with scenarios {
  with_tool(() => expect piper("-o missing/out.svg").exit_code == 3)
}

test "the help names each option's values" with scenarios {
  with_tool(() => {
    help = run_command("--help").stdout
    expect help.contains("--mix SITE SITE") and help.contains("--max-misfit PERCENT")
    expect help.contains("--pin SITE DATE")
  })
}

test "a column of values with no heading is pointed out" with scenarios {
  with_tool(() => {
    write_file("in.csv", "{header.trim_end()},\nWeir,2026-01-10,1,1,1,1,1,1,119")
    expect piper().stderr
      == "piper: left out these columns, which aren't in the ion table: column 9 (no name)\n"
  })
}

const round_ions = """
  ion,mass,charge
  Ca,40,2
  Mg,24,2
  Na,23,1
  HCO3,61,-1
  SO4,96,-2
  Cl,35.5,-1
  """

const misspaced_rows = """
  Main adit,2025-01-10,200,120,23,0,960,35.5
  Main  adit,2026-01-10,110,60,23,30.5,480,35.5
  Upstream,2026-01-10,20,0,23,61,0,35.5
  Weir,2026-01-10,65,30,23,45.75,240,35.5
  """

fn write_inputs(ion_text: Str, sample_text: Str) {
  write_file("ions.csv", ion_text)
  write_file("in.csv", sample_text)
}

fn expect_one_adit(svg: Str) {
  expect readback.site_legend(svg).map(entry => entry.label) == ["Main adit", "Upstream", "Weir"]
  expect readback.tracks(svg).map(track => track.stops.size) == [2, 2, 2]
  expect row_texts(svg).last()
    == "1 | 2026-01-10 | 6.750 | 6.750 | 0.00% | 50.0% | 0.00% | 2026-01-10 and 2026-01-10"
}

test "a doubled space doesn't split a site" with scenarios {
  with_tool(() => {
    write_inputs(round_ions, header + misspaced_rows)
    expect_one_adit(piper("--mix 'Main adit' Upstream").stdout)
    expect piper("--mix 'Main adit' 'Main  adit'")
      == refusal(1, "--mix: the two sources are the same site")
    expect piper("--mix Mainadit Upstream") == refusal(1, "--mix: no site is named 'Mainadit'")
  })
}

test "a tab, a line break or a non-breaking space in a name matches a space" with scenarios {
  with_tool(() => {
    write_inputs(
      round_ions.replace("HCO3", "Total alkalinity"),
      header.replace("HCO3", "\"Total\nalkalinity\"")
        + misspaced_rows.replace("Main  adit", "MAIN\tadit"),
    )
    result = piper("--mix 'Main\u{a0}adit' Upstream")
    expect result.stderr == ""
    expect_one_adit(result.stdout)
  })
}

test "sources that are 8% apart give a share only if the misfit limit is below 8%" with scenarios {
  with_tool(() => {
    write_inputs(
      round_ions,
      header + """
        East brook,2026-01-10,108,19.2,69,329.4,76.8,106.5
        West brook,2026-01-10,100,24,69,305,96,106.5
        Weir,2026-01-10,104,21.6,69,317.2,86.4,106.5
        """,
    )
    (option, verdict) = each(
      ("", "No share: the sources are too alike"),
      ("--max-misfit 8", "No share: the sources are too alike"),
      ("--max-misfit 7.99", "50.0%"),
    )
    svg = piper("--mix 'East brook' 'West brook' {option}").stdout
    expect readback.rows(svg)[6].cells[4] == verdict
  })
}

test "a unit or a remark in an ion's name doesn't move its marks" with scenarios {
  with_tool(() => {
    write_inputs(
      """
        ion,mass,charge
        Ca as CaCO3,100,2
        Mg (Ca-corrected),24,2
        Na,23,1
        Total alkalinity (as CaCO3),50,-1
        SO4,96,-2
        Cl AS CaCO3,50,-1
        Nitrate as CaCO3,50,-1
        """,
      """
        site,date,Ca as CaCO3,Mg (Ca-corrected),Na,Total alkalinity (as CaCO3),SO4,Cl AS CaCO3,Nitrate as CaCO3
        Weir,2026-01-10,100,12,23,50,48,75,25
        """,
    )
    result = piper()
    expect result.stderr == ""
    (axes, marks) = (readback.axes(result.stdout), readback.plotted(result.stdout)[0].marks)
    expect List.filled_by(6, i => (axes[i].title, axes[i].reading_at(marks[i / 3].at).round_to(1)))
      == [
        ("Ca as CaCO3", 50.0),
        ("Mg (Ca-corrected)", 25.0),
        ("Na", 25.0),
        ("Total alkalinity (as CaCO3)", 25.0),
        ("SO4", 25.0),
        ("Cl AS CaCO3 + Nitrate as CaCO3", 50.0),
      ]
  })
}

test "the table says whose share it shows, though the sources' names begin alike" with scenarios {
  with_tool(() => {
    write_inputs(
      round_ions,
      header + """
        Nant y Bai tailings bypass,2026-01-10,20,0,23,61,0,35.5
        Nant y Bai tailings seep,2026-01-10,110,60,23,30.5,480,35.5
        Weir,2026-01-10,42.5,15,23,53.375,120,35.5
        """,
    )
    options = "--mix 'Nant y Bai tailings seep' 'Nant y Bai tailings bypass' --max-misfit 100"
    expect row_texts(piper(options).stdout) == [
      "Date | + meq/L | − meq/L | Imbalance | Share of the water from the first source | Misfit | Sources sampled on",
      "Nant y Bai tailings bypass (second source)",
      "1 | 2026-01-10 | 2.000 | 2.000 | 0.00%",
      "Nant y Bai tailings seep (first source)",
      "1 | 2026-01-10 | 11.500 | 11.500 | 0.00%",
      "Weir",
      "1 | 2026-01-10 | 4.375 | 4.375 | 0.00% | 25.0% | 0.00% | 2026-01-10 and 2026-01-10",
    ]
  })
}

const iron_ions =
  "ion,mass,charge\nCa,40,2\nMg,24,2\nNa,23,1\nFe,56,2\nHCO3,61,-1\nSO4,96,-2\nCl,35.5,-1\n"

const iron_header = "site,date,Ca,Mg,Na,Fe,HCO3,SO4,Cl\n"

// The weir is a quarter adit water, but has lost all of its iron and half of its bicarbonate.
const reacted_rows = """
  Adit,2026-01-10,160,60,46,168,0,960,35.5
  Upstream,2026-01-10,60,12,23,<0.1,244,24,17.75
  Weir,2026-01-10,85,24,28.75,<0.1,91.5,258,22.1875
  """

test "--tracer gives a share where other ions have reacted, and moves no mark" with scenarios {
  with_tool(() => {
    write_inputs(iron_ions, iron_header + reacted_rows)
    plain = piper("--mix Adit Upstream").stdout
    expect readback.rows(plain)[6].cells[4] == "No share: the fit is poor"
    expect piper("--mix Adit Upstream --tracer cl --tracer SO4 --tracer Mg -o out.svg")
      == CommandResult {}
    svg = scenarios.read_file("out.svg") else panic("it was saved")
    expect row_texts(svg).last()
      == "1 | 2026-01-10 | 7.500 | 7.500 | 0.00% | 25.0% | 0.00% | 2026-01-10 and 2026-01-10"
    expect readback.marks(svg) == readback.marks(plain)
    expect readback.caption(svg) == [(1000.0, "Shares are fitted on Mg, SO4, Cl")]
  })
}

test "--tracer needs --mix, and two different ions from the table" with scenarios {
  with_tool(() => {
    write_inputs(iron_ions, iron_header + reacted_rows)
    (options, complaint) = each(
      ("--tracer SO4 --tracer Cl", "--tracer needs --mix"),
      ("--mix Adit Upstream --tracer SO4", "--tracer needs at least two different ions"),
      (
        "--mix Adit Upstream --tracer SO4 --tracer so4",
        "--tracer needs at least two different ions",
      ),
      ("--mix Adit Upstream --tracer Bromide", "--tracer needs at least two different ions"),
    )
    format = each("", "--csv")
    result = piper("{options} {format}")
    expect result.exit_code == 2 and result.stdout == "" and result.stderr.contains(complaint)
    expect piper("--mix Adit Upstream --tracer SO4 --tracer Bromide {format}")
      == refusal(1, "--tracer: no ion is named 'Bromide'")
  })
}

// Compares what --csv gives with the whole of these lines, as it's printed and as it's saved.
fn expect_csv(options: Str, lines: [Str]) {
  expected = lines.join("\n") + "\n"
  expect piper("{options} --csv") == CommandResult { stdout: expected }
  expect piper("{options} --csv -o out.csv") == CommandResult {}
  expect scenarios.read_file("out.csv") == expected
}

test "--csv lists every sample in the table's order, with its number and its warning"
    with scenarios {
  with_tool(() => {
    write_inputs(
      iron_ions,
      iron_header
        + [
          `"Weir, ""old"" gauge",2026-03-01,80,24,46,0,183,144,35.5`,
          `Seep,2026-01-10,60,12,23,0,244,28.8,17.75`,
          `"Weir, ""old"" gauge",2026-02-01,80,,46,,183,144,35.5`,
          `"WEIR, ""old"" gauge",2026-01-10,80,24,34.5,0,183,144,35.5`,
        ].join("\n"),
    )
    expect_csv("", [
      csv_header,
      `"Weir, ""old"" gauge",1,2026-01-10,7.500,7.000,3.45,`,
      `"Weir, ""old"" gauge",2,2026-02-01,,,,"Incomplete, so not plotted: no value for Mg, Fe"`,
      `"Weir, ""old"" gauge",3,2026-03-01,8.000,7.000,6.67,Flagged: its charges disagree by more than 5%`,
      `Seep,1,2026-01-10,5.000,5.100,-1.00,`,
    ])
  })
}

test "the CSV never replaces an input, and one that can't be saved is an error" with scenarios {
  with_tool(() => {
    expect piper("--csv -o {each("in.csv", "./ions.csv")}")
      == refusal(2, "--out is one of the inputs")
    result = piper("--csv -o missing/out.csv")
    expect result.exit_code == 3 and result.stderr.starts_with("piper: couldn't write the CSV: ")
  })
}

const round_csv_header = mixing_header(["Ca", "Mg", "Na", "HCO3", "SO4", "Cl"])
const iron_csv_header = mixing_header(["Ca", "Mg", "Na", "Fe", "HCO3", "SO4", "Cl"])
const trace_csv_header = mixing_header(["Ca", "Mg", "Na", "HCO3", "SO4", "Cl", "Cs", "Tl"])

test "with tracers, the CSV says what the stream lost" with scenarios {
  with_tool(() => {
    write_inputs(iron_ions, iron_header + reacted_rows)
    expect_csv("--mix Adit Upstream --tracer SO4 --tracer Cl", [
      iron_csv_header,
      `Adit,1,2026-01-10,21.000,21.000,0.00,,first,,,,,,,,,,,,`,
      `Upstream,1,2026-01-10,5.000,5.000,0.00,,second,,,,,,,,,,,,`,
      `Weir,1,2026-01-10,7.500,7.500,0.00,,,25.0,0.00,,2026-01-10,2026-01-10,0.000,0.000,0.000,-42.000,-91.500,0.000,0.000`,
    ])
  })
}

test "without tracers, the CSV names the ion that spoils a fit" with scenarios {
  with_tool(() => {
    write_inputs(
      iron_ions,
      "{iron_header}{reacted_rows}\nBridge,2026-01-10,110,36,34.5,84,122,492,26.625",
    )
    expect_csv("--mix Adit Upstream", [
      iron_csv_header,
      `Adit,1,2026-01-10,21.000,21.000,0.00,,first,,,,,,,,,,,,`,
      `Upstream,1,2026-01-10,5.000,5.000,0.00,,second,,,,,,,,,,,,`,
      `Weir,1,2026-01-10,7.500,7.500,0.00,No share: the fit is poor,,,21.19,HCO3,2026-01-10,2026-01-10,,,,,,,`,
      `Bridge,1,2026-01-10,13.000,13.000,0.00,,,50.0,0.00,,2026-01-10,2026-01-10,0.000,0.000,0.000,0.000,0.000,0.000,0.000`,
    ])
  })
}

test "the CSV gives each reason for no share, and leaves empty what doesn't apply" with scenarios {
  with_tool(() => {
    write_inputs(
      iron_ions,
      iron_header + """
        Weir,2026-01-01,85,24,28.75,42,91.5,258,22.1875
        Weir,2026-01-02,85,24,28.75,,91.5,258,22.1875
        Weir,2026-01-03,60,0,23,0,213.5,<1,17.75
        Weir,2026-01-04,60,10.8,23,0,244,19.2,17.75
        Weir,2026-01-05,160,72,46,168,0,1008,35.5
        Weir,2026-01-06,65,19.08,24.15,0,244,66.96,18.6375
        Weir,2026-01-07,60.5,12.24,69.115,0,244,28.68,88.83875
        Adit,2026-01-10,160,60,46,168,0,960,35.5
        Adit,2026-01-07,160,60,46,0,0,960,35.5
        Upstream,2026-01-10,60,12,23,<0.1,244,24,17.75
        """,
    )
    expect_csv("--mix Adit Upstream --tracer SO4 --tracer Mg", [
      iron_csv_header,
      `Weir,1,2026-01-01,9.000,7.500,9.10,Flagged: its charges disagree by more than 5%,,,,,,,,,,,,,`,
      `Weir,2,2026-01-02,,,,"Incomplete, so not plotted: no value for Fe",,,,,,,,,,,,,`,
      `Weir,3,2026-01-03,4.000,4.000,0.00,No share: it has none of the tracers,,,,,2026-01-10,2026-01-10,,,,,,,`,
      `Weir,4,2026-01-04,4.900,4.900,0.00,No share: it would be below 0%,,,15.39,Mg,2026-01-10,2026-01-10,,,,,,,`,
      `Weir,5,2026-01-05,22.000,22.000,0.00,No share: it would be above 100%,,,7.41,Mg,2026-01-10,2026-01-10,,,,,,,`,
      `Weir,6,2026-01-06,5.890,5.920,-0.26,No share: the fit is poor,,,15.75,Mg,2026-01-10,2026-01-10,,,,,,,`,
      `Weir,7,2026-01-07,7.050,7.100,-0.36,,,0.50,0.00,,2026-01-10,2026-01-10,0.000,0.000,46.000,-0.840,1.220,0.000,71.000`,
      `Adit,1,2026-01-07,15.000,21.000,-16.67,Flagged: its charges disagree by more than 5%,first,,,,,,,,,,,,`,
      `Adit,2,2026-01-10,21.000,21.000,0.00,,first,,,,,,,,,,,,`,
      `Upstream,1,2026-01-10,5.000,5.000,0.00,,second,,,,,,,,,,,,`,
    ])
  })
}

test "sources can be too alike in their tracers, however much else differs" with scenarios {
  with_tool(() => {
    write_inputs(
      iron_ions.replace("Na", `"Na, dissolved"`),
      iron_header.replace("Na", `"Na, dissolved"`) + """
        Adit,2026-01-10,160,60,24.15,168,0,938.4,17.75
        Adit,2026-06-10,160,60,69,168,0,936,88.75
        Upstream,2026-01-10,60,12,23,<0.1,244,24,17.75
        Weir,2026-01-10,85,24,28.75,<0.1,91.5,258,22.1875
        Weir,2026-06-10,110,36,47.15,28,6.1,480,51.475
        """,
    )
    expect_csv("--mix Upstream Adit --tracer cl --tracer 'NA,  dissolved' --tracer Cl", [
      iron_csv_header.replace("Na change", `"Na, dissolved change"`),
      `Adit,1,2026-01-10,20.050,20.050,0.00,,second,,,,,,,,,,,,`,
      `Adit,2,2026-06-10,22.000,22.000,0.00,,second,,,,,,,,,,,,`,
      `Upstream,1,2026-01-10,5.000,5.000,0.00,,first,,,,,,,,,,,,`,
      `Weir,1,2026-01-10,7.500,7.500,0.00,No share: the sources are too alike,,,,,2026-01-10,2026-01-10,,,,,,,`,
      `Weir,2,2026-06-10,11.550,11.550,0.00,,,50.0,2.86,"Na, dissolved",2026-01-10,2026-06-10,0.000,0.000,1.150,-56.000,-115.900,0.000,-1.775`,
    ])
  })
}

// The second sample from upstream was taken after road salting.
const salted_rows = """
  Adit,2026-01-10,160,60,46,168,0,960,35.5
  Upstream,2025-10-10,60,12,23,0,244,24,17.75
  Upstream,2026-01-10,60,12,115,0,244,24,159.75
  Weir,2025-10-12,85,24,28.75,42,183,258,22.1875
  Weir,2026-01-24,110,36,34.5,84,122,492,26.625
  """

test "--pin takes a source from one day, though another is nearer" with scenarios {
  with_tool(() => {
    write_inputs(iron_ions, iron_header + salted_rows)
    expect_csv("--mix Adit Upstream --pin Upstream 2025-10-10", [
      iron_csv_header,
      `Adit,1,2026-01-10,21.000,21.000,0.00,,first,,,,,,,,,,,,`,
      `Upstream,1,2025-10-10,5.000,5.000,0.00,,second,,,,,,,,,,,,`,
      `Upstream,2,2026-01-10,9.000,9.000,0.00,,second,,,,,,,,,,,,`,
      `Weir,1,2025-10-12,9.000,9.000,0.00,,,25.0,0.00,,2026-01-10,2025-10-10,0.000,0.000,0.000,0.000,0.000,0.000,0.000`,
      `Weir,2,2026-01-24,13.000,13.000,0.00,,,50.0,0.00,,2026-01-10,2025-10-10,0.000,0.000,0.000,0.000,0.000,0.000,0.000`,
    ])
  })
}

test "--pin changes the figure's shares and mixing lines, and no mark or link" with scenarios {
  with_tool(() => {
    write_inputs(iron_ions, iron_header + salted_rows)
    plain = piper("--mix Adit Upstream").stdout
    expect readback.rows(plain)[8].cells[4] == "No share: the fit is poor"
    expect readback.mixing_lines(plain).size == 12
    expect piper("--mix Adit Upstream --pin Upstream 2025-10-10 -o out.svg") == CommandResult {}
    svg = scenarios.read_file("out.svg") else panic("it was saved")
    expect readback.marks(svg) == readback.marks(plain)
    expect readback.tracks(svg) == readback.tracks(plain)
    expect row_texts(svg)
      == row_texts(plain)[..7] + [
        "1 | 2025-10-12 | 9.000 | 9.000 | 0.00% | 25.0% | 0.00% | 2026-01-10 and 2025-10-10",
        "2 | 2026-01-24 | 13.000 | 13.000 | 0.00% | 50.0% | 0.00% | 2026-01-10 and 2025-10-10",
      ]

    // Each panel has one line, from the adit's mark to that of the pinned sample.
    plotted = readback.plotted(svg)
    ends = List.filled_by(6, end => plotted[end % 2].marks[end / 2].at)
    expect readback.are_at(readback.mixing_lines(svg), ends)
  })
}

test "both sources can be pinned, in either order, and with tracers" with scenarios {
  with_tool(() => {
    write_inputs(
      iron_ions,
      iron_header + """
        Main adit,2025-04-10,160,60,46,168,0,960,35.5
        Main adit,2026-01-10,80,30,23,84,0,480,17.75
        Upstream,2025-10-10,60,12,23,0,244,24,17.75
        Upstream,2026-01-10,60,12,115,0,244,24,159.75
        Weir,2026-01-10,85,24,28.75,0,91.5,258,22.1875
        """,
    )
    (adit, upstream) = ("--pin 'main  adit' 2025-04-10", "--pin UPSTREAM 2025-10-10")
    pins = each("{upstream} {adit}", "{adit} {upstream}")
    expect_csv("--mix 'Main adit' Upstream {pins} --tracer SO4 --tracer Cl", [
      iron_csv_header,
      `Main adit,1,2025-04-10,21.000,21.000,0.00,,first,,,,,,,,,,,,`,
      `Main adit,2,2026-01-10,10.500,10.500,0.00,,first,,,,,,,,,,,,`,
      `Upstream,1,2025-10-10,5.000,5.000,0.00,,second,,,,,,,,,,,,`,
      `Upstream,2,2026-01-10,9.000,9.000,0.00,,second,,,,,,,,,,,,`,
      `Weir,1,2026-01-10,7.500,7.500,0.00,,,25.0,0.00,,2025-04-10,2025-10-10,0.000,0.000,0.000,-42.000,-91.500,0.000,0.000`,
    ])
  })
}

test "a pin takes the day's first complete sample, and the other source goes by date"
    with scenarios {
  with_tool(() => {
    write_inputs(
      iron_ions,
      iron_header + """
        Adit,2026-01-10,160,,46,168,0,960,35.5
        Adit,2026-03-01,80,30,23,84,0,480,17.75
        Adit,2026-01-10,160,60,46,168,0,960,35.5
        Adit,2026-01-10,80,30,23,84,0,480,17.75
        Upstream,2025-10-10,60,12,23,0,244,24,17.75
        Upstream,2026-03-01,60,12,23,0,244,24,17.75
        Weir,2025-10-10,110,36,34.5,84,122,492,26.625
        Weir,2026-03-01,85,24,28.75,42,183,258,22.1875
        """,
    )
    expect_csv("--mix Adit Upstream --pin Adit 2026-01-10", [
      iron_csv_header,
      `Adit,1,2026-01-10,,,,"Incomplete, so not plotted: no value for Mg",first,,,,,,,,,,,,`,
      `Adit,2,2026-01-10,21.000,21.000,0.00,,first,,,,,,,,,,,,`,
      `Adit,3,2026-01-10,10.500,10.500,0.00,,first,,,,,,,,,,,,`,
      `Adit,4,2026-03-01,10.500,10.500,0.00,,first,,,,,,,,,,,,`,
      `Upstream,1,2025-10-10,5.000,5.000,0.00,,second,,,,,,,,,,,,`,
      `Upstream,2,2026-03-01,5.000,5.000,0.00,,second,,,,,,,,,,,,`,
      `Weir,1,2025-10-10,13.000,13.000,0.00,,,50.0,0.00,,2026-01-10,2025-10-10,0.000,0.000,0.000,0.000,0.000,0.000,0.000`,
      `Weir,2,2026-03-01,9.000,9.000,0.00,,,25.0,0.00,,2026-01-10,2026-03-01,0.000,0.000,0.000,0.000,0.000,0.000,0.000`,
    ])
  })
}

test "a pin needs a complete sample from its day" with scenarios {
  with_tool(() => {
    write_inputs(
      iron_ions,
      iron_header + """
        Adit,2026-01-10,160,60,46,168,0,960,35.5
        Upstream,2025-10-10,60,,23,0,244,24,17.75
        Upstream,2025-10-11,60,12,23,0,244,24,17.75
        Weir,2025-10-10,85,24,28.75,42,183,258,22.1875
        """,
    )
    day = each("2025-10-10", "2025-10-12")
    expect piper("--mix Adit Upstream --pin Upstream {day} {each("", "--csv")}")
      == refusal(1, "--pin: 'Upstream' has no complete sample from {day}")
  })
}

test "a pin never makes a flagged sample stand for its source" with scenarios {
  with_tool(() => {
    flagged = "Adit,2025-01-10,8,10,2,0,22,1\n"
    write_file("in.csv", header + flagged + rows)
    options = "--mix Adit Spring --pin Adit 2025-01-10"
    expect piper(options)
      == refusal(1, "--pin: every complete sample from 'Adit' on 2025-01-10 is flagged")
    expect row_texts(piper("{options} --tolerance 7").stdout)[7]
      .ends_with("| 2025-01-10 and 2026-01-10")

    write_file("in.csv", "{header}{flagged}{rows}\nAdit,2025-01-10,4.7,5.2,1.1,0.8,9.6,0.6")
    expect row_texts(piper(options).stdout)[8]
      == "1 | 2026-01-10 | 6.500 | 6.500 | 0.00% | 50.0% | 0.00% | 2025-01-10 and 2026-01-10"
  })
}

test "--pin needs --mix, a source that has no pin yet, and a real date" with scenarios {
  with_tool(() => {
    write_inputs(iron_ions, iron_header + salted_rows)
    mix = "--mix Adit Upstream"
    (options, complaint) = each(
      ("--pin Upstream 2025-10-10", "--pin needs --mix"),
      ("{mix} --pin Weir 2025-10-12", "--pin needs one of the two sites after --mix"),
      ("{mix} --pin Upstream 2025-10-10 --pin upstream 2026-01-10", "twice for one source"),
      ("{mix} --pin Adit 2026-01-10 --pin Adit 2026-01-10", "twice for one source"),
      ("{mix} --pin Upstream 2026-02-30", "--pin must be a date"),
      ("{mix} --pin Upstream 2026-1-10", "--pin must be a date"),
      ("{mix} --pin Upstream", "--pin"),
    )
    result = piper("{options} {each("", "--csv")}")
    expect result.exit_code == 2 and result.stdout == "" and result.stderr.contains(complaint)
  })
}

test "a name that looks like a formula can be pinned, and goes into the CSV unaltered"
    with scenarios {
  with_tool(() => {
    name = each("-120 m level", "=Adit")
    write_file("in.csv", header + rows.replace("Adit", name))
    result = piper("--mix '{name}' Spring --pin '{name}' 2026-01-10 --csv")
    expect result.exit_code == 0 and result.stdout.lines()[1].starts_with("{name},1,2026-01-10,")
  })
}

const trace_header = "site,date,Ca,Mg,Na,HCO3,SO4,Cl,Cs,Tl\n"

test "tracers of a microgram per litre or less give true shares" with scenarios {
  with_tool(() => {
    write_inputs(
      "{round_ions}\nCs,132.9,1\nTl,204.4,1",
      trace_header + """
        Adit,2026-01-10,280,60,46,0,960,35.5,0.0008,0.0012
        Upstream,2026-01-10,60,12,23,244,24,17.75,0.00002,0.00001
        Weir,2026-01-10,82,16.8,25.3,219.6,117.6,19.525,0.000098,0.000129
        Ford,2026-01-10,71,14.4,24.15,231.8,70.8,18.6375,0.000059,0.0000695
        """,
    )
    listed = readback.rows(piper("--mix Adit Upstream --tracer Cs --tracer Tl").stdout)
    expect listed[6].cells[4..6] == ["10.0%", "0.00%"]
    expect listed[8].cells[4..6] == ["5.0%", "0.00%"]
  })
}

test "dilute tracers give true misfits, worst ions and reasons" with scenarios {
  with_tool(() => {
    write_inputs(
      "{round_ions}\nCs,125,1\nTl,200,1",
      trace_header + """
        Adit,2026-01-10,280,60,48.3,0,960,35.5,0.0005125,0.00164
        Upstream,2026-01-10,60,12,25.3,244,24,17.75,0.0000125,0.00004
        Weir,2026-01-10,115,24,31.05,183,258,22.1875,0.0001425,0.000436
        Weir,2026-02-10,115,24,31.05,183,258,22.1875,0.0002375,0.00036
        Weir,2026-03-10,71,14.4,26.45,231.8,70.8,18.6375,0.00004,0.000118
        Weir,2026-04-10,60,12,25.3,244,24,17.75,<0.00001,0
        """,
    )
    expect_csv("--mix Adit Upstream --tracer Cs --tracer Tl", [
      trace_csv_header,
      `Adit,1,2026-01-10,21.100,21.000,0.24,,first,,,,,,,,,,,,,`,
      `Upstream,1,2026-01-10,5.100,5.000,1.00,,second,,,,,,,,,,,,,`,
      `Weir,1,2026-01-10,9.100,9.000,0.56,,,25.0,1.81,Cs,2026-01-10,2026-01-10,0.000,0.000,0.000,0.000,0.000,0.000,0.000,0.000`,
      `Weir,2,2026-02-10,9.100,9.000,0.56,No share: the fit is poor,,,32.44,Cs,2026-01-10,2026-01-10,,,,,,,,`,
      `Weir,3,2026-03-10,5.900,5.800,0.86,,,5.0,3.30,Cs,2026-01-10,2026-01-10,0.000,0.000,0.000,0.000,0.000,0.000,0.000,0.000`,
      `Weir,4,2026-04-10,5.100,5.000,1.00,No share: it has none of the tracers,,,,,2026-01-10,2026-01-10,,,,,,,,`,
    ])
  })
}

const adit_history = """
  OLD,2025-01-10,200,120,23,0,960,35.5
  NEW,2026-01-10,110,60,23,30.5,480,35.5
  Upstream,2026-01-10,20,0,23,61,0,35.5
  """

// The rest of a row that's half the adit's newer water, as it's given and as the CSV lists it.
const half_adit = "65,30,23,45.75,240,35.5"
const listed_half = "6.750,6.750,0.00,,,50.0,0.00,,2026-01-10,2026-01-10{",0.000".repeat(6)}"

test "a Turkish name in capitals is the same site" with scenarios {
  with_tool(() => {
    write_inputs(
      round_ions,
      header + adit_history.replace("OLD", "Kızıl").replace("NEW", "KIZIL") + """

        Weir,2026-01-10,{half_adit}
        Derin galeri,2026-01-10,{half_adit}
        DERİN GALERİ,2026-02-10,{half_adit}
        """,
    )
    expect_csv("--mix Kızıl Upstream", [
      round_csv_header,
      "Kızıl,1,2025-01-10,21.000,21.000,0.00,,first,,,,,,,,,,,",
      "Kızıl,2,2026-01-10,11.500,11.500,0.00,,first,,,,,,,,,,,",
      "Upstream,1,2026-01-10,2.000,2.000,0.00,,second,,,,,,,,,,,",
      "Weir,1,2026-01-10,{listed_half}",
      "Derin galeri,1,2026-01-10,{listed_half}",
      "Derin galeri,2,2026-02-10,{listed_half}",
    ])
  })
}

test "a curly apostrophe or an invisible character doesn't split a site, but an accent does"
    with scenarios {
  with_tool(() => {
    write_inputs(
      round_ions,
      header + adit_history.replace("OLD", "Miner's adit").replace("NEW", "Miner’s adit") + """

        Weir,2026-01-10,{half_adit}
        Weir\u{200b},2026-02-10,{half_adit}
        \u{feff}We\u{ad}ir,2026-03-10,{half_adit}
        Wéir,2026-03-10,{half_adit}
        """,
    )
    expect_csv("--mix 'Miner’s adit' Upstream", [
      round_csv_header,
      "Miner's adit,1,2025-01-10,21.000,21.000,0.00,,first,,,,,,,,,,,",
      "Miner's adit,2,2026-01-10,11.500,11.500,0.00,,first,,,,,,,,,,,",
      "Upstream,1,2026-01-10,2.000,2.000,0.00,,second,,,,,,,,,,,",
      "Weir,1,2026-01-10,{listed_half}",
      "Weir,2,2026-02-10,{listed_half}",
      "Weir,3,2026-03-10,{listed_half}",
      "Wéir,1,2026-03-10,{listed_half}",
    ])
  })
}

const remarks_header = "site,date,Ca,Mg,Na,HCO3,SO4,Cl,remarks\n"
const stray_quote = "a stray quote, such as a ditto mark, joins this row to a later one"

test "ditto marks stop the run, and don't swallow the rows between them" with scenarios {
  with_tool(() => {
    write_inputs(
      round_ions,
      remarks_header + """
        Adit,2026-01-10,280,60,46,0,960,35.5,rain
        Upstream,2026-01-10,60,12,23,244,24,17.75,"
        Ford,2026-01-10,115,24,28.75,183,258,22.1875,dry
        Weir,2026-01-10,115,24,28.75,183,258,22.1875,"

        """,
    )
    expect piper("--csv") == refusal(1, "in.csv, line 3: {stray_quote}")

    write_file("ions.csv", "ion,mass,charge,from\nCa,40,2,IUPAC\nMg,24,2,\"\nFe,56,2,\"\nNa,23,1,")
    expect piper("--csv") == refusal(1, "ions.csv, line 3: {stray_quote}")
  })
}

test "a quoted remark may have commas, line breaks and ditto marks" with scenarios {
  with_tool(() => {
    write_inputs(
      round_ions,
      remarks_header
        + [
          `Adit,2026-01-10,280,60,46,0,960,35.5,"rain, wind,`,
          `and then ice, snow, fog"`,
          `Upstream,2026-01-10,60,12,23,244,24,17.75,""""`,
          `Weir,2026-01-10,115,24,28.75,183,258,22.1875,""""`,
        ].join("\n"),
    )
    result = piper("--mix Adit Upstream --csv")
    expect result.exit_code == 0
      and result.stdout.lines() == [
        round_csv_header,
        `Adit,1,2026-01-10,21.000,21.000,0.00,,first,,,,,,,,,,,`,
        `Upstream,1,2026-01-10,5.000,5.000,0.00,,second,,,,,,,,,,,`,
        `Weir,1,2026-01-10,9.000,9.000,0.00,,,25.0,0.00,,2026-01-10,2026-01-10,0.000,0.000,0.000,0.000,0.000,0.000`,
      ]
  })
}

test "a share that's out of range has the nearer source's misfit, and still no changes"
    with scenarios {
  with_tool(() => {
    write_inputs(
      round_ions,
      header + """
        Adit,2026-01-10,0,120,0,0,480,0
        Upstream,2026-01-10,20,0,0,61,0,0
        Salt,2026-01-10,40,0,207,122,0,319.5
        Brook,2026-01-10,20.4,0,0,62.83,0,0
        Brine,2026-01-10,0,144,690,0,624,1029.5
        """,
    )
    expect_csv("--mix Adit Upstream", [
      round_csv_header,
      `Adit,1,2026-01-10,10.000,10.000,0.00,,first,,,,,,,,,,,`,
      `Upstream,1,2026-01-10,1.000,1.000,0.00,,second,,,,,,,,,,,`,
      `Salt,1,2026-01-10,11.000,11.000,0.00,No share: it would be below 0%,,,90.91,Na,2026-01-10,2026-01-10,,,,,,`,
      `Brook,1,2026-01-10,1.020,1.030,-0.49,No share: it would be below 0%,,,2.44,HCO3,2026-01-10,2026-01-10,,,,,,`,
      `Brine,1,2026-01-10,42.000,42.000,0.00,No share: it would be above 100%,,,76.20,Na,2026-01-10,2026-01-10,,,,,,`,
    ])
    expect readback.rows(piper("--mix Adit Upstream").stdout)[6].cells[4..6]
      == ["No share: it would be below 0%", "90.91%"]
  })
}

test "a title and a source's name in capitals are cut short to fit the page" with scenarios {
  with_tool(() => {
    title = "MAMMOTH MINE WATER CHEMISTRY AND DOWNGRADIENT MONITORING ROUND NUMBER TWO"
    name = "WOODCHUCK BROOK BACKGROUND MONUMENT ABOVE MAMMOTH MINE ROAD AND OLD SMOKEHOUSE DAM "
      + "NEAR GOLD HARBOUR WYOMING"
    write_file("in.csv", header + rows.replace("Spring", name))
    svg = piper("--mix Adit '{name}' --title '{title}'").stdout

    // The title's place ends in "NUMBER", and the name's before "NEAR".
    heading = between(svg, "<text class='title'", "</text>")[0]
    expect heading.ends_with("…<title>{title}</title>")
    expect heading.cut_text("…").0.contains("MONITORING ROUND")
    expect not heading.cut_text("…").0.contains("NUMB")

    source = readback.rows(svg)[3].cells[0]
    expect source.ends_with("… (second source)")
    expect source.contains("OLD SMOKE") and not source.contains("NEAR")
    expect svg.contains("…<title>{name}</title> (second source)")
  })
}
