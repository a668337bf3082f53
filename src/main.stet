// The command: it reads the options and the files, and writes the figure or the CSV.
import cli
import io
import system
import time { Date }
import ./export
import ./figure { Figure }
import ./ions
import ./mixing { Mixing }
import ./sheet { Mistake }
import ./source { BadSource, Pin }
import ./spelling { name_key }
import ./survey
import ./tracers
import ./water { Percent }

// Draws a Piper diagram of water samples, as SVG.
data Options {
  samples: cli.File,  // CSV with the columns site and date, and each ion in mg/L
  ions: cli.File,  // CSV with the columns ion, mass and charge
  out: cli.File?,  // save the SVG or the CSV here instead of printing it
  csv: Bool,  // write the table as CSV instead of the figure
  title: Text = "Piper diagram",  // the figure's heading
  tolerance: Percent = 5,  // flag a sample whose charges differ by more than this % of their sum
  mix: (Text, Text)?,  // estimate each other sample's share from the first of these two sites
  // always take this source from this day's sample, instead of the nearest
  pins: List<(Text, Date)>,
  max_misfit: Percent = 10,  // report a share only if the blend is within this % of the sample
  tracers: List<Text>,  // fit shares on just these ions, which mustn't react: give it once for each
}
  where tracers.is_empty() or mix is not none, "--tracer needs --mix",
    count_different(tracers) != 1,
    "--tracer needs at least two different ions, since one can't test a fit",
    pins.is_empty() or mix is not none, "--pin needs --mix",
    pins.all(((site, _)) => is_source(site, mix)), "--pin needs one of the two sites after --mix",
    count_different(pins.map(((site, _)) => site)) == pins.size,
    "--pin was given twice for one source"

fn count_different(names: [Text]) -> Int { Set.of(names.map(name => name_key(name))).size }

fn is_source(name: Str, mix: (Text, Text)?) -> Bool {
  (first, second) = mix else return false
  name_key(name) == name_key(first) or name_key(name) == name_key(second)
}

Options is cli.Cli {
  samples as "SAMPLES",
  ions as "--ions FILE",
  out as "-o --out FILE",
  tolerance as "--tolerance PERCENT",
  mix as "--mix SITE SITE",
  pins as "--pin SITE DATE",
  max_misfit as "--max-misfit PERCENT",
  tracers as "--tracer ION"
}

table Trouble | exit_code: u8 {
  bad_data    | 1
  bad_command | 2
  lost_output | 3
}

data Failure { trouble: Trouble, message: Text }

fn read_file(path: Path) -> Text {
  io.read_text(path) catch e {
    fail Failure { trouble: :bad_command, message: e.unquoted() }
  }
}

fn mistake_in(file_name: Str, mistake: Mistake) -> Failure {
  place = if mistake.line is some(line) { "{file_name}, line {line}" } else { "{file_name}" }
  Failure { trouble: :bad_data, message: "{place}: {mistake.message}" }
}

fn bad_source(problem: BadSource) -> Failure {
  message: Text = match problem {
    :unknown_site(name) => "--mix: no site is named '{name}'"
    :no_balanced_sample(name) => "--mix: every sample from '{name}' is flagged or incomplete"
    :no_complete_sample_on(name, day) => "--pin: '{name}' has no complete sample from {day}"
    :only_flagged_on(name, day) => "--pin: every complete sample from '{name}' on {day} is flagged"
    :same_site => "--mix: the two sources are the same site"
  }

  Failure { trouble: :bad_data, message }
}

fn check_not_input(out: Path, input: Path) {
  is_input = io.is_same_file(out, input) catch e {
    fail Failure { trouble: :bad_command, message: e.unquoted() }
  }

  if is_input {
    fail Failure { trouble: :bad_command, message: "--out is one of the inputs" }
  }
}

fn run(options: Options) {
  if options.out is some(out) {
    check_not_input(out.path(), options.samples.path())
    check_not_input(out.path(), options.ions.path())
  }

  ion_text = read_file(options.ions.path())
  sample_text = read_file(options.samples.path())
  ion_table = ions.parse(ion_text) catch e { fail mistake_in(options.ions.text(), e) }
  found = survey.parse(sample_text, ion_table) catch e {
    fail mistake_in(options.samples.text(), e)
  }

  if not found.unused_columns.is_empty() {
    names = found.unused_columns.join(", ")
    Log.line(
      "piper: left out these columns, which aren't in the ion table: {system.unquoted_line(names)}"
    )
  }

  var mix: Mixing? = none
  if options.mix is some(names) {
    fitted = tracers.find(ion_table, options.tracers) catch e {
      fail Failure { trouble: :bad_data, message: "--tracer: no ion is named '{e.name}'" }
    }

    pins = options.pins.map(((site, day)) => Pin { site, day })
    mix = Mixing(found.sites, names, options.tolerance, options.max_misfit, fitted, pins) catch e {
      fail bad_source(e)
    }
  }

  output = if options.csv {
    export.table_csv(ion_table, found.sites, options.tolerance, mix)
  } else {
    Figure {
      title: options.title,
      ions: ion_table,
      survey: found,
      tolerance: options.tolerance,
      mix,
    }.svg()
  }

  io.save_or_print(options.out?.path(), add => add(output)) catch e {
    what = if options.csv { "the CSV" } else { "the figure" }
    fail Failure { trouble: :lost_output, message: "couldn't write {what}: {e.unquoted()}" }
  }
}

fn main() -> u8 {
  options = cli.read<Options>("piper") catch e { return cli.report(e) }
  run(options) catch failure {
    return io.report(failure.trouble.exit_code, "piper: {system.unquoted_line(failure.message)}")
  }

  0
}
