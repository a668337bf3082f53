// Checks the CSV's estimates against the file's own numbers, however dilute the tracers are.
import random { Rng }
import ./fixtures { Choices, csv_from, header, unit_ions }
import ./model { sources, traced_survey }
import ./readback { csv_lines, number }
import ./water { Percent }

// What the CSV says of one sample's fit.
data Outcome { note: Text, share: Text, misfit: Text, worst_ion: Text }

// Nothing is flagged, so the tracers can be diluted without regard to the balance.
fn outcomes(ion_file: Str, sample_file: Str, names: [Text], limit: Percent = 10) -> List<Outcome> {
  choices = Choices {
    tolerance: 100,
    mix: (sources[0], sources[1]),
    max_misfit: limit,
    tracers: names,
  }

  csv_lines(csv_from(ion_file, sample_file, choices)).map(line => {
    Outcome { note: line.note, share: line.share, misfit: line.misfit, worst_ion: line.worst_ion }
  })
}

test "diluting the tracers up to a trillion times changes no share, misfit or reason" (seed: u32) {
  var given = traced_survey(seed)
  given.tolerance = 100
  if not given.can_mix() { return }

  // A salt that isn't a tracer keeps each sample complete.
  given.ions.push(model.Ion { name: "Li", mass: 6.94, charge: 1, corner: 2 })
  given.ions.push(model.Ion { name: "Br", mass: 79.904, charge: -1, corner: 5 })
  for edit visit in given.visits { visit.levels += [1000, 1000] }

  expected = outcomes(given.ion_file(), given.sample_file(), given.tracers)
  for zeros in 1..=12 {
    // The samples file is written as if the tracers were that much lighter.
    var diluted = copy given
    for at in given.fitted() { diluted.ions[at].mass /= 10.0.powi(zeros) }
    expect outcomes(given.ion_file(), diluted.sample_file(), given.tracers) == expected
  }
}

// Below, a water is the cells of its three tracers.

const trace_ions = "Cs,132.905,1\nTl,204.38,1\nMoO4,159.95,-2"
const grams_per_equivalent = [132.905, 204.38, 79.975]

fn outcome_of(sample: [Text], first: [Text], second: [Text], limit: Percent = 10) -> Outcome {
  var file = header.replace("\n", ",Cs,Tl,MoO4\n")
  for (site, cells) in [("Weir", sample), (sources[0], first), (sources[1], second)] {
    file.add("{site},2026-01-01,1,1,1,1,1,1,{cells.join(",")}\n")
  }

  outcomes(unit_ions + trace_ions, file, ["Cs", "Tl", "MoO4"], limit)[0]
}

fn is_nothing(cell: Str) -> Bool { cell == "0" or cell.starts_with("<") }

fn milligrams(cell: Str) -> F64 {
  if is_nothing(cell) { 0.0 } else { number(cell) }
}

fn meq_in(cells: [Text]) -> List<F64> {
  List.filled_by(3, i => milligrams(cells[i]) / grams_per_equivalent[i])
}

// From 10,000 mg/L down to about 1e-30, with each water at a strength of its own.
fn random_cells(edit rng: Rng) -> List<Text> {
  zeros = rng.below(28) - 1
  List.filled_by(3, _ => match rng.below(6) {
    0 => "0"
    1 => "<0.001"
    else => "{1 + rng.below(999)}e{-zeros - rng.below(4)}"
  })
}

// A blend that's measured with errors of up to 15%.
fn random_blend(edit rng: Rng, first: [Text], second: [Text]) -> List<Text> {
  part = if rng.below(3) == 0 { F64(rng.below(2)) } else { rng.float() }
  List.filled_by(3, i => {
    blended = part * milligrams(first[i]) + (1.0 - part) * milligrams(second[i])
    "{blended * (0.85 + 0.3 * rng.float())}"
  })
}

// In percent.
fn true_misfit(sample: [F64], first: [F64], second: [F64], share: F64) -> F64 {
  gaps = List.filled_by(3, i => (share * first[i] + (1.0 - share) * second[i] - sample[i]).abs())
  100.0 * gaps.sum() / sample.sum()
}

fn true_share(sample: [F64], first: [F64], second: [F64]) -> F64 {
  List.filled_by(3, i => (sample[i] - second[i]) * (first[i] - second[i])).sum()
    / List.filled_by(3, i => (first[i] - second[i]).powi(2)).sum()
}

test "at any strengths, a share is close in the file's own numbers, and a reason is true" {
  var rng = random.new(1), notes = Set<Text>()
  for _ in 0..3000 {
    (a, b) = (random_cells(edit rng), random_cells(edit rng))
    cells = if rng.below(2) == 0 { random_cells(edit rng) } else { random_blend(edit rng, a, b) }
    found = outcome_of(cells, a, b)
    notes.add(found.note)

    (sample, first, second) = (meq_in(cells), meq_in(a), meq_in(b))
    stronger = max(first.sum(), second.sum())
    contrast = List.filled_by(3, i => (first[i] - second[i]).abs()).sum()
    share = true_share(sample, first, second)
    misfit = true_misfit(sample, first, second, (share.clamp(0.0, 1.0) * 1e6).round() / 1e6)
    is_misfit_true =
      found.misfit != "" and (number(found.misfit) - misfit).abs() < 0.0101 + 1e-6 * misfit
    match found.note.trim_prefix("No share: ") {
      "" => {
        expect (number(found.share) - 100.0 * share).abs() < 0.0501 and misfit < 10.0001
        expect (number(found.misfit) - misfit).abs() < 0.0101
      }
      "the fit is poor" => expect misfit > 9.9999 and is_misfit_true
      "it would be below 0%" => expect share < 1e-8 and is_misfit_true
      "it would be above 100%" => expect share > 1.0 - 1e-8 and is_misfit_true
      "the sources are too alike" => expect contrast <= 0.100001 * stronger
      "it has none of the tracers" => expect cells.all(cell => is_nothing(cell))
      "the tracers are too dilute" => expect [sample.sum(), stronger].any(meq => 0.0 < meq < 1e-15)
      else => panic("there's no other reason")
    }
  }

  expect notes.size == 7  // Each of the branches above was reached.
}

type Amount = Int where 1 <= it <= 9999
type Zeros = Int where 0 <= it <= 12
type Whole = Int where 0 <= it <= 100

test "a true blend of tracers has its own share and no misfit" (
  a: [Amount; 3],
  b: [Amount; 3],
  percent: Whole,
  zeros: Zeros,
) {
  // The first source has far more caesium, so the two are never alike.
  first = [a[0] + 20_000, Int(a[1]), Int(a[2])]
  mixed = List.filled_by(3, i => percent * first[i] + (100 - percent) * b[i])
  found = outcome_of(
    mixed.map(amount => "{amount}e{-zeros - 2}"),
    first.map(amount => "{amount}e{-zeros}"),
    b.map(amount => "{amount}e{-zeros}"),
    limit: 0,
  )
  expect found == Outcome { note: "", share: "{percent}.0", misfit: "0.00", worst_ion: "" }
}

test "sources that differ by exactly the limit in the file's numbers are too alike" (
  amounts: [Amount; 3],
  zeros: Zeros,
) {
  strong = amounts.map(amount => "{10 * amount}e{-zeros}")
  weak = amounts.map(amount => "{9 * amount}e{-zeros}")
  expect outcome_of(strong, strong, weak).note == "No share: the sources are too alike"
}

test "a sample has none of the tracers only if each is 0 or written with <" {
  (first, second): (List<Text>, List<Text>) = (["1", "2", "3"], ["0", "0", "1"])
  expect outcome_of([each("0", "0.00", "-0", "0E-12", "<5"), "0", "<1"], first, second).note
    == "No share: it has none of the tracers"
  expect outcome_of([each("1e-14", "1e-300", "5e-324", "1E-400"), "0", "<1"], first, second).note
    == "No share: the tracers are too dilute"
}
