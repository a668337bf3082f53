// Random surveys, and what README.md says of them, worked out with none of the program's code.
import random { Rng }
import time { Date }
import ./readback { Spot }

// The corners are Ca, Mg, Na, HCO3, SO4 and Cl, from 0 to 5. `placed` is the ion table's column.
pub data Ion { name: Text, mass: F64, charge: Int, corner: Int, placed: Text = "" }

// Every survey has the first six.
const known_ions: List<Ion> = [
  Ion { name: "Ca", mass: 40.078, charge: 2, corner: 0 },
  Ion { name: "Mg", mass: 24.305, charge: 2, corner: 1 },
  Ion { name: "Na", mass: 22.99, charge: 1, corner: 2 },
  Ion { name: "HCO3", mass: 61.017, charge: -1, corner: 3 },
  Ion { name: "SO4", mass: 96.06, charge: -2, corner: 4 },
  Ion { name: "Cl", mass: 35.453, charge: -1, corner: 5 },
  Ion { name: "Sr", mass: 87.62, charge: 2, corner: 0, placed: "Ca" },
  Ion { name: "Fe", mass: 55.845, charge: 2, corner: 1 },
  Ion { name: "Al", mass: 26.982, charge: 3, corner: 1 },
  Ion { name: "K", mass: 39.098, charge: 1, corner: 2 },
  Ion { name: "CO3", mass: 60.009, charge: -2, corner: 3 },
  Ion { name: "HSO4", mass: 97.071, charge: -1, corner: 4 },
  Ion { name: "NO3", mass: 62.004, charge: -1, corner: 5 },
]

// A row of the samples file. Each ion's level is in µeq/L, and `blank` is one that's not measured.
pub data Visit { site: Text, date: Date, levels: List<Int>, blank: Int? }

// `tracers` has the names that are given after --tracer, and `pins` what's given after --pin.
pub data Survey {
  ions: List<Ion>,
  visits: List<Visit>,
  tolerance: Int,
  max_misfit: Int,
  tracers: List<Text> = [],
  pins: List<(Text, Date)> = [],
}

pub const sources: [Str; 2] = ["Site 0", "Site 1"]

// A water whose charges are equal, and which has none at all of some ions.
fn random_water(edit rng: Rng, ions: [Ion]) -> List<Int> {
  var levels = List.filled(ions.size, 0)
  for _ in 0..5 {
    salt = 100 + rng.below(5000)
    for sign in [1, -1] {
      choices = List.filled_by(ions.size, i => i).filter(i => ions[i].charge.sign() == sign)
      levels[choices[rng.below(choices.size)]] += salt
    }
  }

  levels
}

// The rows are in no order, and a site is often sampled twice in a day, or once, or never fully.
pub fn random_survey(seed: u32) -> Survey {
  var rng = random.new(seed), ions = List<Ion>(), visits = List<Visit>()
  for at, ion in known_ions {
    if at < 6 or rng.below(2) == 0 { ions.push(ion) }
  }

  rng.shuffle(edit ions)
  site_count = if rng.below(4) == 0 { 20 } else { 4 }
  seep = random_water(edit rng, ions)
  spring = if rng.below(8) == 0 { seep } else { random_water(edit rng, ions) }
  for _ in 0..1 + rng.below(20 + site_count) {
    // Most are blends. The sources are usually at or near the two ends.
    site = rng.below(site_count)
    tenths = if site < 2 and rng.below(5) > 0 {
      9 * (1 - site) + rng.below(2)
    } else {
      rng.below(11)
    }

    var levels = List.filled_by(ions.size, i => (tenths * seep[i] + (10 - tenths) * spring[i]) / 10)
    if rng.below(4) == 0 { levels = random_water(edit rng, ions) }
    if rng.below(2) == 0 { levels[rng.below(ions.size)] += rng.below(4000) }
    visits.push(Visit {
      site: "Site {site}",
      date: Date { year: 2027, month: 12, day: 1 }.plus_days(13 * rng.below(9))
        else panic("it's near"),
      levels,
      blank: if rng.below(6) == 0 { rng.below(ions.size) } else { none },
    })
  }

  Survey { ions, visits, tolerance: 2 + rng.below(6), max_misfit: 8 + rng.below(9) }
}

// The same survey, with two or more tracers in no order. It's often just two.
pub fn traced_survey(seed: u32) -> Survey {
  var given = random_survey(seed), rng = random.new(seed)
  given.tracers = given.ions.map(ion => ion.name)
  rng.shuffle(edit given.tracers)
  given.tracers.truncate(if rng.below(2) == 0 { 2 } else { 2 + rng.below(given.ions.size - 1) })
  given
}

// The same survey with one source pinned or both, in no order. A pin's day is usually one on which
// its source was sampled, and more often than not one with a balanced sample.
pub fn Survey.with_pins(self, seed: u32) -> Survey {
  var given = copy self, rng = random.new(seed)
  for site in sources {
    own = @history(site).filter(visit => @is_balanced(visit) or rng.below(2) == 0)
    visits = if own.is_empty() or rng.below(8) == 0 { @visits } else { own }
    given.pins.push((site, visits[rng.below(visits.size)].date))
  }

  rng.shuffle(edit given.pins)
  given.pins.truncate(1 + rng.below(2))
  given
}

// A test that calls this runs with tracers and without, and each of those with pins and without.
pub fn either_survey(seed: u32) -> Survey {
  given = if each(false, true) { traced_survey(seed) } else { random_survey(seed) }
  if each(false, true) { given.with_pins(seed) } else { given }
}

pub fn Survey.ion_file(self) -> Text {
  "ion,mass,charge,corner\n"
    + @ions.map(ion => "{ion.name},{ion.mass},{ion.charge},{ion.placed}\n").join("")
}

// Its columns are in the opposite order to the ion table's rows.
pub fn Survey.sample_file(self) -> Text {
  var text = "date,{@ions.reversed().map(ion => ion.name).join(",")},site\n"
  for visit in @visits {
    text.add(visit.date.text())
    for at, ion in reverse @ions {
      milligrams = F64(visit.levels[at]) / 1000.0 * ion.mass / F64(ion.charge.abs())
      text.add(if visit.blank == at { "," } else { ",{milligrams}" })
    }

    text.add(",{visit.site}\n")
  }

  text
}

pub fn Survey.sites(self) -> List<Text> { Set.of(@visits.map(visit => visit.site)).keys() }

pub fn Survey.history(self, site: Str) -> List<Visit> {
  @visits.filter(visit => visit.site == site).sorted_by(visit => visit.date)
}

// The charge in the corners from `first` to `last`.
fn Survey.charge(self, visit: Visit, first: Int, last: Int) -> Int {
  var sum = 0
  for at, ion in @ions {
    if first <= ion.corner <= last { sum += visit.levels[at] }
  }

  sum
}

pub fn Survey.is_flagged(self, visit: Visit) -> Bool {
  (positive, negative) = (@charge(visit, 0, 2), @charge(visit, 3, 5))
  100 * (positive - negative).abs() > @tolerance * (positive + negative)
}

// The corner's part of its triangle's charge, from 0 to 1.
pub fn Survey.part(self, visit: Visit, corner: Int) -> F64 {
  first = corner / 3 * 3
  F64(@charge(visit, corner, corner)) / F64(@charge(visit, first, first + 2))
}

// A weighted mean of the corners of the triangle that begins with corner `first`, at `x`.
fn Survey.triangle_spot(self, visit: Visit, first: Int, x: F64) -> Spot {
  (top, right) = (@part(visit, first + 1), @part(visit, first + 2))
  Spot { x: x + 210.0 * top + 420.0 * right, y: 900.0 - 210.0 * 3.0.sqrt() * top }
}

// The diamond's mark is where lines at 60 degrees through the other two cross.
pub fn Survey.spots(self, visit: Visit) -> List<Spot> {
  slope = 3.0.sqrt()
  (left, right) = (@triangle_spot(visit, 0, 88.0), @triangle_spot(visit, 3, 592.0))
  x = (left.x + right.x) / 2.0 + (left.y - right.y) / (2.0 * slope)
  [left, right, Spot { x, y: left.y - slope * (x - left.x) }]
}

fn fixed(units: Int, places: Int) -> Text {
  "{units / 10.pow(places)}.{(units % 10.pow(places)).zero_pad(places)}"
}

// The sample's row of the table, apart from any mixing estimate.
pub fn Survey.cells(self, visit: Visit) -> List<Text> {
  if visit.blank is some(ion) {
    return [visit.date.text(), "Incomplete, so not plotted: no value for {@ions[ion].name}"]
  }

  (positive, negative) = (@charge(visit, 0, 2), @charge(visit, 3, 5))
  sign = if positive > negative { "+" } else if positive < negative { "-" } else { "" }
  imbalance = (10_000 * (positive - negative).abs()).ceil_div(positive + negative)
  var cells: List<Text> = [
    visit.date.text(),
    fixed(positive, 3),
    fixed(negative, 3),
    "{sign}{fixed(imbalance, 2)}%",
  ]
  if @is_flagged(visit) {
    cells.push("Flagged: its charges disagree by more than {@tolerance}%")
  }

  cells
}

pub fn Survey.is_balanced(self, visit: Visit) -> Bool {
  visit.blank is none and not @is_flagged(visit)
}

pub fn Survey.can_mix(self) -> Bool { sources.all(site => @can_use(site)) }

pub fn Survey.can_use(self, site: Str) -> Bool {
  if @pinned_day(site) is some(day) { return @first_balanced(site, day) is not none }
  @history(site).any(visit => @is_balanced(visit))
}

pub fn Survey.pinned_day(self, site: Str) -> Date? { @pins.first_where(pin => pin.0 == site)?.1 }

fn Survey.first_balanced(self, site: Str, date: Date) -> Visit? {
  @visits.first_where(visit => visit.site == site and visit.date == date and @is_balanced(visit))
}

// The sample that stands for a source on this date. `min_by` returns the first of those that tie.
fn Survey.stand_in(self, site: Str, date: Date) -> Visit {
  if @pinned_day(site) is some(day) {
    return @first_balanced(site, day) else panic("the survey can be mixed")
  }

  usable = @visits.filter(visit => visit.site == site and @is_balanced(visit))
  usable.min_by(visit => (time.days_between(visit.date, date).abs(), visit.date))
    else panic("the survey can be mixed")
}

// The share is in percent, and the misfit in hundredths of a percent.
pub type Verdict = share(F64) | withheld(reason: Text)
pub data Estimate { verdict: Verdict, misfit: Int?, worst_ion: Text, first: Visit, second: Visit }

pub fn Survey.estimate(self, visit: Visit) -> Estimate? {
  if sources.has(visit.site) or not @is_balanced(visit) { return none }
  (first, second) = (@stand_in(sources[0], visit.date), @stand_in(sources[1], visit.date))
  (verdict, gaps) = @fit(@fitted_levels(visit), @fitted_levels(first), @fitted_levels(second))
  if gaps.is_empty() {
    return Estimate { verdict, misfit: none, worst_ion: "", first, second }
  }

  worst = @fitted()[gaps.find_where(gap => gap == gaps.max()) else panic("one is the largest")]
  misfit = misfit_of(gaps, @fitted_levels(visit))
  Estimate {
    verdict,
    misfit,
    worst_ion: if misfit > 0 { @ions[worst].name } else { "" },
    first,
    second,
  }
}

// The places in the ion table of the ions that are fitted.
pub fn Survey.fitted(self) -> List<Int> {
  List.filled_by(@ions.size, i => i).filter(i => @tracers.is_empty() or @tracers.has(@ions[i].name))
}

fn Survey.fitted_levels(self, visit: Visit) -> List<Int> { @fitted().map(ion => visit.levels[ion]) }

fn differences(a: [Int], b: [Int]) -> List<Int> { List.filled_by(a.size, i => (a[i] - b[i]).abs()) }

fn squared_distance(a: [Int], b: [Int]) -> Int { differences(a, b).sum(gap => gap * gap) }

// How far each ion is from one source alone, in millionths, as a blend's gaps are.
fn gaps_from(source: [Int], sample: [Int]) -> List<Int> {
  differences(source, sample).map(gap => 1_000_000 * gap)
}

fn misfit_of(gaps: [Int], sample: [Int]) -> Int { gaps.sum().ceil_div(100 * sample.sum()) }

// Also returns how far each ion is from the blend or the nearer source, if there is one.
fn Survey.fit(self, sample: [Int], first: [Int], second: [Int]) -> (Verdict, List<Int>) {
  limit = if @max_misfit < 5 { 5 } else if @max_misfit > 25 { 25 } else { @max_misfit }
  if 100 * differences(first, second).sum() <= limit * max(first.sum(), second.sum()) {
    return (:withheld("the sources are too alike"), [])
  }

  if sample.all(level => level == 0) { return (:withheld("it has none of the tracers"), []) }

  // By the law of cosines, the nearest blend is this far along from the second source.
  span = squared_distance(first, second)
  along = span + squared_distance(sample, second) - squared_distance(sample, first)
  if along < 0 {
    return (:withheld("it would be below 0%"), gaps_from(second, sample))
  }

  if along > 2 * span {
    return (:withheld("it would be above 100%"), gaps_from(first, sample))
  }

  millionths = (1_000_000 * along + span) / (2 * span)
  blend =
    List.filled_by(sample.size, i => millionths * first[i] + (1_000_000 - millionths) * second[i])
  gaps = differences(blend, sample.map(level => 1_000_000 * level))
  if misfit_of(gaps, sample) > 100 * @max_misfit { return (:withheld("the fit is poor"), gaps) }
  (:share(F64(millionths) / 10_000.0), gaps)
}

// The cells that follow the share, or the reason that there's none.
pub fn Estimate.last_cells(self) -> List<Text> {
  dates = "{@first.date} and {@second.date}"
  if @misfit is some(misfit) { ["{fixed(misfit, 2)}%", dates] } else { [dates] }
}

// Each ion's change in mg/L, for a sample with this share in percent.
pub fn Survey.changes(self, visit: Visit, estimate: Estimate, share: F64) -> List<F64> {
  List.filled_by(@ions.size, i => {
    blended = (
      share * F64(estimate.first.levels[i]) + (100.0 - share) * F64(estimate.second.levels[i])
    ) / 100.0
    (F64(visit.levels[i]) - blended) / 1000.0 * @ions[i].mass / F64(@ions[i].charge.abs())
  })
}
