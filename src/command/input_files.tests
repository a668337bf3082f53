// What the command says of the two files.
import server/scenarios { CommandResult, run_command, write_file }
import ../fixtures { csv_header, header }
import ./inputs { round_csv_header, round_ions }
import ./tool { piper, refusal, with_tool, write_inputs }

const remarks_header = "site,date,Ca,Mg,Na,HCO3,SO4,Cl,remarks\n"
const stray_quote = "a stray quote, such as a ditto mark, joins this row to a later one"

test "a mistake in a file names the file and the line" with scenarios {
  with_tool(() => {
    write_file("in.csv", "{header}Weir,2026-01-10,1,1,one,1,1,1")
    expect piper() == refusal(1, "in.csv, line 2: Na is 'one', which isn't a number")
    write_file("ions.csv", "ion,mass")
    expect piper() == refusal(1, "ions.csv: there's no column named 'charge'")
    expect run_command("x --ions ions.csv") == refusal(2, "x: no such file or folder")
  })
}

test "a column that isn't used is pointed out" with scenarios {
  with_tool(() => {
    write_file("in.csv", "Fe,{header}9,Weir,2026-01-10,1,1,1,1,1,1")
    expect piper().stderr == "piper: left out these columns, which aren't in the ion table: fe\n"
  })
}

test "a column of values with no heading is pointed out" with scenarios {
  with_tool(() => {
    write_file("in.csv", "{header.trim_end()},\nWeir,2026-01-10,1,1,1,1,1,1,119")
    expect piper().stderr
      == "piper: left out these columns, which aren't in the ion table: column 9 (no name)\n"
  })
}

test "a spreadsheet's export is read, and an imbalance that's just at the tolerance passes"
    with scenarios {
  with_tool(() => {
    write_inputs(
      round_ions,
      [
        "\u{feff},,",
        "site,date,Ca,Mg,Na,HCO3,SO4,Cl,Temperature",
        "Weir,2026-01-10,205,0,0,594.75,0,0,7.1",
        "Weir,2026-02-10,205.2,0,0,594.75,0,0,7.0",
        ",,,",
        "Weir,2026-03-10,195,0,0,625.25,0,0,",
        "Seep,2026-01-10,0,<0.1,0,61,0,0,6.2",
        "Seep,2026-02-10,20,0,0,<1,0,0,3.1",
        "",
      ].join("\r\n"),
    )
    listed = [
      csv_header,
      `Weir,1,2026-01-10,10.250,9.750,2.50,`,
      `Weir,2,2026-02-10,10.260,9.750,2.55,Flagged: its charges disagree by more than 2.5%`,
      `Weir,3,2026-03-10,9.750,10.250,-2.50,`,
      `Seep,1,2026-01-10,,,,"Incomplete, so not plotted: no positive ions"`,
      `Seep,2,2026-02-10,,,,"Incomplete, so not plotted: no negative ions"`,
    ]
    expect piper("--tolerance 2.5 --csv") == CommandResult {
      stdout: listed.join("\n") + "\n",
      stderr: "piper: left out these columns, which aren't in the ion table: temperature\n",
    }
  })
}

test "ditto marks stop the run, and don't swallow the rows between them" with scenarios {
  with_tool(() => {
    write_inputs(
      round_ions,
      remarks_header + """
        Adit,2026-01-10,280,60,46,0,960,35.5,rain
        Upstream,2026-01-10,60,12,23,244,24,17.75,"
        Ford,2026-01-10,115,24,28.75,183,258,22.1875,dry
        Weir,2026-01-10,115,24,28.75,183,258,22.1875,"

        """,
    )
    expect piper("--csv") == refusal(1, "in.csv, line 3: {stray_quote}")

    write_file("ions.csv", "ion,mass,charge,from\nCa,40,2,IUPAC\nMg,24,2,\"\nFe,56,2,\"\nNa,23,1,")
    expect piper("--csv") == refusal(1, "ions.csv, line 3: {stray_quote}")
  })
}

test "ditto marks stop the run in a row that a wrapped cell has split" with scenarios {
  with_tool(() => {
    write_inputs(
      round_ions,
      "site,date,weather,Ca,Mg,Na,HCO3,SO4,Cl,remarks\n" + """
        Adit,2026-01-10,"rain
        then snow",280,60,46,0,960,35.5,"
        Upstream,2026-01-10,dry,60,12,23,244,24,17.75,"
        Weir,2026-01-10,dry,115,24,28.75,183,258,22.1875,

        """,
    )
    expect piper("--csv") == refusal(1, "in.csv, line 2: {stray_quote}")
  })
}

test "a quoted remark may have commas, line breaks and ditto marks" with scenarios {
  with_tool(() => {
    write_inputs(
      round_ions,
      remarks_header
        + [
          `Adit,2026-01-10,280,60,46,0,960,35.5,"rain, wind,`,
          `and then ice, snow, fog"`,
          `Upstream,2026-01-10,60,12,23,244,24,17.75,""""`,
          `Weir,2026-01-10,115,24,28.75,183,258,22.1875,""""`,
        ].join("\n"),
    )
    result = piper("--mix Adit Upstream --csv")
    expect result.exit_code == 0
      and result.stdout.lines() == [
        round_csv_header,
        `Adit,1,2026-01-10,21.000,21.000,0.00,,first,,,,,,,,,,,`,
        `Upstream,1,2026-01-10,5.000,5.000,0.00,,second,,,,,,,,,,,`,
        `Weir,1,2026-01-10,9.000,9.000,0.00,,,25.0,0.00,,2026-01-10,2026-01-10,0.000,0.000,0.000,0.000,0.000,0.000`,
      ]
  })
}
