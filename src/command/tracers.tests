// Shares that are fitted on just the ions after --tracer.
import server/scenarios { CommandResult }
import ../fixtures { mixing_header }
import ../readback { row_texts }
import ./inputs { iron_csv_header, iron_header, iron_ions, reacted_rows, round_ions }
import ./tool { expect_csv, piper, refusal, with_tool, write_inputs }

// Two trace ions follow the usual ones.
const trace_header = "site,date,Ca,Mg,Na,HCO3,SO4,Cl,Cs,Tl\n"
const trace_csv_header = mixing_header(["Ca", "Mg", "Na", "HCO3", "SO4", "Cl", "Cs", "Tl"])

test "--tracer needs --mix, and two different ions from the table" with scenarios {
  with_tool(() => {
    write_inputs(iron_ions, iron_header + reacted_rows)
    (options, complaint) = each(
      ("--tracer SO4 --tracer Cl", "--tracer needs --mix"),
      ("--mix Adit Upstream --tracer SO4", "--tracer needs at least two different ions"),
      (
        "--mix Adit Upstream --tracer SO4 --tracer so4",
        "--tracer needs at least two different ions",
      ),
      ("--mix Adit Upstream --tracer Bromide", "--tracer needs at least two different ions"),
    )
    format = each("", "--csv")
    result = piper("{options} {format}")
    expect result.exit_code == 2 and result.stdout == "" and result.stderr.contains(complaint)
    expect piper("--mix Adit Upstream --tracer SO4 --tracer Bromide {format}")
      == refusal(1, "--tracer: no ion is named 'Bromide'")
  })
}

test "--tracer gives a share where other ions have reacted, and moves no mark" with scenarios {
  with_tool(() => {
    write_inputs(iron_ions, iron_header + reacted_rows)
    plain = piper("--mix Adit Upstream").stdout
    expect readback.rows(plain)[6].cells[4] == "No share: the fit is poor"
    expect piper("--mix Adit Upstream --tracer cl --tracer SO4 --tracer Mg -o out.svg")
      == CommandResult {}
    svg = scenarios.read_file("out.svg") else panic("it was saved")
    expect row_texts(svg).last()
      == "1 | 2026-01-10 | 7.500 | 7.500 | 0.00% | 25.0% | 0.00% | 2026-01-10 and 2026-01-10"
    expect readback.marks(svg) == readback.marks(plain)
    expect readback.caption(svg) == [(1000.0, "Shares are fitted on Mg, SO4, Cl")]
  })
}

test "with tracers, the CSV says what the stream lost" with scenarios {
  with_tool(() => {
    write_inputs(iron_ions, iron_header + reacted_rows)
    expect_csv("--mix Adit Upstream --tracer SO4 --tracer Cl", [
      iron_csv_header,
      `Adit,1,2026-01-10,21.000,21.000,0.00,,first,,,,,,,,,,,,`,
      `Upstream,1,2026-01-10,5.000,5.000,0.00,,second,,,,,,,,,,,,`,
      `Weir,1,2026-01-10,7.500,7.500,0.00,,,25.0,0.00,,2026-01-10,2026-01-10,0.000,0.000,0.000,-42.000,-91.500,0.000,0.000`,
    ])
  })
}

test "sources can be too alike in their tracers, however much else differs" with scenarios {
  with_tool(() => {
    write_inputs(
      iron_ions.replace("Na", `"Na, dissolved"`),
      iron_header.replace("Na", `"Na, dissolved"`) + """
        Adit,2026-01-10,160,60,24.15,168,0,938.4,17.75
        Adit,2026-06-10,160,60,69,168,0,936,88.75
        Upstream,2026-01-10,60,12,23,<0.1,244,24,17.75
        Weir,2026-01-10,85,24,28.75,<0.1,91.5,258,22.1875
        Weir,2026-06-10,110,36,47.15,28,6.1,480,51.475
        """,
    )
    expect_csv("--mix Upstream Adit --tracer cl --tracer 'NA,  dissolved' --tracer Cl", [
      iron_csv_header.replace("Na change", `"Na, dissolved change"`),
      `Adit,1,2026-01-10,20.050,20.050,0.00,,second,,,,,,,,,,,,`,
      `Adit,2,2026-06-10,22.000,22.000,0.00,,second,,,,,,,,,,,,`,
      `Upstream,1,2026-01-10,5.000,5.000,0.00,,first,,,,,,,,,,,,`,
      `Weir,1,2026-01-10,7.500,7.500,0.00,No share: the sources are too alike,,,,,2026-01-10,2026-01-10,,,,,,,`,
      `Weir,2,2026-06-10,11.550,11.550,0.00,,,50.0,2.86,"Na, dissolved",2026-01-10,2026-06-10,0.000,0.000,1.150,-56.000,-115.900,0.000,-1.775`,
    ])
  })
}

test "tracers of a microgram per litre or less give true shares" with scenarios {
  with_tool(() => {
    write_inputs(
      "{round_ions}\nCs,132.9,1\nTl,204.4,1",
      trace_header + """
        Adit,2026-01-10,280,60,46,0,960,35.5,0.0008,0.0012
        Upstream,2026-01-10,60,12,23,244,24,17.75,0.00002,0.00001
        Weir,2026-01-10,82,16.8,25.3,219.6,117.6,19.525,0.000098,0.000129
        Ford,2026-01-10,71,14.4,24.15,231.8,70.8,18.6375,0.000059,0.0000695
        """,
    )
    listed = readback.rows(piper("--mix Adit Upstream --tracer Cs --tracer Tl").stdout)
    expect listed[6].cells[4..6] == ["10.0%", "0.00%"]
    expect listed[8].cells[4..6] == ["5.0%", "0.00%"]
  })
}

test "dilute tracers give true misfits, worst ions and reasons" with scenarios {
  with_tool(() => {
    write_inputs(
      "{round_ions}\nCs,125,1\nTl,200,1",
      trace_header + """
        Adit,2026-01-10,280,60,48.3,0,960,35.5,0.0005125,0.00164
        Upstream,2026-01-10,60,12,25.3,244,24,17.75,0.0000125,0.00004
        Weir,2026-01-10,115,24,31.05,183,258,22.1875,0.0001425,0.000436
        Weir,2026-02-10,115,24,31.05,183,258,22.1875,0.0002375,0.00036
        Weir,2026-03-10,71,14.4,26.45,231.8,70.8,18.6375,0.00004,0.000118
        Weir,2026-04-10,60,12,25.3,244,24,17.75,<0.00001,0
        """,
    )
    expect_csv("--mix Adit Upstream --tracer Cs --tracer Tl", [
      trace_csv_header,
      `Adit,1,2026-01-10,21.100,21.000,0.24,,first,,,,,,,,,,,,,`,
      `Upstream,1,2026-01-10,5.100,5.000,1.00,,second,,,,,,,,,,,,,`,
      `Weir,1,2026-01-10,9.100,9.000,0.56,,,25.0,1.81,Cs,2026-01-10,2026-01-10,0.000,0.000,0.000,0.000,0.000,0.000,0.000,0.000`,
      `Weir,2,2026-02-10,9.100,9.000,0.56,No share: the fit is poor,,,32.44,Cs,2026-01-10,2026-01-10,,,,,,,,`,
      `Weir,3,2026-03-10,5.900,5.800,0.86,,,5.0,3.30,Cs,2026-01-10,2026-01-10,0.000,0.000,0.000,0.000,0.000,0.000,0.000,0.000`,
      `Weir,4,2026-04-10,5.100,5.000,1.00,No share: it has none of the tracers,,,,,2026-01-10,2026-01-10,,,,,,,,`,
    ])
  })
}

test "tracers are fitted down to 1e-15 meq/L, and are too dilute below that" with scenarios {
  with_tool(() => {
    write_inputs(
      "{round_ions}\nCs,125,1\nTl,200,1",
      trace_header + """
        Adit,2026-01-10,280,60,46,0,960,35.5,5e-13,8e-13
        Upstream,2026-01-10,60,12,23,244,24,17.75,0,0
        Weir,2026-01-10,115,24,28.75,183,258,22.1875,1.25e-13,2e-13
        Weir,2026-02-10,115,24,28.75,183,258,22.1875,5e-14,8e-14
        """,
    )
    expect_csv("--mix Adit Upstream --tracer Cs --tracer Tl", [
      trace_csv_header,
      `Adit,1,2026-01-10,21.000,21.000,0.00,,first,,,,,,,,,,,,,`,
      `Upstream,1,2026-01-10,5.000,5.000,0.00,,second,,,,,,,,,,,,,`,
      `Weir,1,2026-01-10,9.000,9.000,0.00,,,25.0,0.00,,2026-01-10,2026-01-10,0.000,0.000,0.000,0.000,0.000,0.000,0.000,0.000`,
      `Weir,2,2026-02-10,9.000,9.000,0.00,No share: the tracers are too dilute,,,,,2026-01-10,2026-01-10,,,,,,,,`,
    ])
  })
}
