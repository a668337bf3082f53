# piper

This command is for a team that's restoring a closed mine, and tracks how its seepage changes the
streams nearby. It reads their water analyses and draws a Piper diagram as SVG. It also tests whether
each sample looks like a mixture of two sources, such as an adit and the stream above it.

In the diagram, a sample's positive ions go in the left triangle and its negative ions in the right
one, and both are projected into the diamond above. Arrows link each site's samples through time. A
table below lists every sample with its charge balance, and its mixing share or the reason that it
has none. Read [the limits](#limits) before you rely on a share.

## An example

The command needs two files. The ion table gives each ion's mass and charge, and example/ions.csv
begins like this:

    ion,mass,charge
    Ca,40.078,2
    Mg,24.305,2
    Na,22.990,1

The samples give each ion in mg/L. Those in example/samples.csv are made up, and begin like this:

    site,date,Ca,Mg,Na,K,Fe,HCO3,SO4,Cl
    Adit,2025-03-12,110,116,25.1,7.85,119,1.28,971,22
    Upstream,2025-03-12,34.1,5.06,9.57,1.95,<0.1,121,10.7,14.7
    Weir,2025-03-12,66.7,50.5,16.3,4.39,49,71.2,406,17.2

In this folder, build the command, and then run it with the adit and the upstream site as the sources:

    stet build
    tmp/main example/samples.csv --ions example/ions.csv --mix Adit Upstream -o piper.svg

Open piper.svg in a browser, and point at a mark to pick out its sample's other two. In its table,
the weir's rows begin like this:

| Date | + meq/L | − meq/L | Imbalance | Share of the water from Adit | Misfit | Sources sampled on |
|-|-|-|-|-|-|-|
| 2025-03-12 | 10.060 | 10.105 | -0.23% | 41.2% | 0.65% | 2025-03-12 and 2025-03-12 |
| 2025-06-11 | 7.259 | 7.280 | -0.15% | 27.6% | 2.02% | 2025-06-11 and 2025-03-12 |
| 2025-09-10 | 5.424 | 7.002 | -12.70% | Flagged: its charges disagree by more than 5% | | |

So in March 2025, the weir's water was within 0.65% of a blend that's 41.2% from the adit. The later
rows show that share falling to 3%, and winter road salt spoiling the fit at the bridge.

## The two files

Both are CSV with a header. The **ion table** has the columns `ion`, `mass` (g/mol) and `charge`
(such as `2` or `-1`). Each ion counts toward one of the triangles' six corners, and each corner needs
an ion. To choose an ion's corner yourself, add a `corner` column. Otherwise it goes by this table:

| Corner | Ions |
|-|-|
| `Ca` | Calcium |
| `Mg` | Other ions with a charge of +2 or more, such as Mg, Fe and Al |
| `Na` | Ions with a charge of +1, such as Na, K and H |
| `HCO3` | HCO3, CO3 and alkalinity |
| `SO4` | HSO4, and other ions with a charge of −2 or less, such as SO4 |
| `Cl` | Other ions with a charge of −1, such as Cl, F and NO3 |

Calcium, HCO3, CO3, HSO4 and alkalinity are known by their formulas or English names, among any other
words, as in `Total alkalinity`. Every other name goes by its charge. Each axis's label names the ions
that it counts.

In choosing a corner, everything from a name's first `(`, or from the word `as` in any letter case,
is ignored. So `Nitrate as CaCO3` goes with Cl, and `Mg (Ca-corrected)` with Mg. That part is
ignored even where it's what names the ion, so `Hardness (Ca)` needs the `corner` column. The whole
name still finds the ion's column and labels its axis.

The **samples** have the columns `site` and `date` (such as `2026-03-14`), and one for each ion, in
mg/L. A value such as `<0.1` counts as 0. A blank means "not measured", which makes the sample
incomplete: it's listed, but not plotted.

A stray quote stops the run. A lone `"`, such as a ditto mark, makes one cell of everything up
to the next. So in either file, if a row runs over several lines, and two of them each have enough
commas to be a whole row, the run exits with 1 and gives the line where that row begins. It also does
if a cell runs from a lone `"` on one line to a lone `"` on another, and its row has enough commas for
two. Other quoted cells may hold commas and line breaks. To keep a ditto mark, write `""""`.

The names of sites, ions, columns and corners match in the same way, in the files and in the options.
They match in any letter case, and any run of white space inside one matches a single space. `I`,
`i`, `İ` and `ı` are one letter, and `‘` and `’` match `'`. Invisible characters, such as a
zero-width space, a soft hyphen, a direction mark or a byte-order mark, are ignored. A site is shown
as it was first spelled.

## The method

- An ion's **charge** in meq/L is its concentration ÷ its mass × the size of its charge.
- The **imbalance** is (positive − negative) ÷ (positive + negative). If it's beyond the tolerance,
  the sample is **flagged**: it's still plotted, but it's kept out of every mixing estimate.
- The **share** is the part of the volume that's from the first source, by a least-squares fit of
  each fitted ion's meq/L. Each source is represented by its balanced sample that's nearest in date,
  unless it's pinned.
- The **misfit** is the difference between that blend and the sample, summed over the ions, as a
  percentage of the sample's total charge. Where the share would be below 0%, the misfit is that of
  the second source alone, and above 100%, that of the first. There's still no share, however small
  the misfit is.
- The sources are **too alike** for a share if their difference, summed over the ions as a
  percentage of the stronger one's total charge, is at most the misfit limit. For this purpose only,
  a limit below 5% counts as 5%, and one above 25% counts as 25%.
- Every ion is fitted, unless you name some as [tracers](#tracers). Then those sums and totals are
  over the tracers alone.

A share is reported only if it's from 0% to 100%, and its misfit is within the limit.

## Options

| Option | Meaning |
|-|-|
| `--ions FILE` | This names the ion table, and is required. |
| `--mix SITE SITE` | These are the two sources. Each other sample gets the share that's from the first, and the table says which that is. |
| `--pin SITE DATE` | This takes that source from that day's sample in every estimate, in place of the nearest. It needs `--mix`, and may be given once for each source. |
| `--tracer ION` | This names an ion to fit the shares on, and is given once for each. It needs `--mix`, and at least two different ions. |
| `--tolerance PERCENT` | This is the largest imbalance that isn't flagged. It's 5 by default. |
| `--max-misfit PERCENT` | This is the largest misfit that still gives a share. It's 10 by default, and also sets how different the sources must be. |
| `--title TEXT` | This is the figure's heading. |
| `--csv` | This writes the table as CSV instead of the figure. |
| `-o FILE` | This saves the figure or the CSV instead of printing it. |

The command exits with 1 for a mistake in the data, the sources or a tracer's name, or a pinned day
with no usable sample. It exits with 2 for a wrong option or a file that can't be read, and with 3
if the output can't be written. Flagged samples aren't themselves an error.

### Pinning a source

The nearest sample isn't always the one to trust, as when it was taken after road salting. To choose
the day yourself, give it as it's written in the samples:

    tmp/main example/samples.csv --ions example/ions.csv --mix Adit Upstream \
      --pin Upstream 2025-09-10 -o piper.svg

Shares, misfits, reasons, changes and mixing lines now all follow that sample, with or without
tracers, and the table and the CSV give its date. The source's other samples keep their marks, links
and rows. The adit has no pin here, so it still goes by the nearest date.

A pin can't choose a flagged sample. It takes the first in the file from that day that's complete
and balanced. If there's none, the run stops, and says whether they were flagged.

### Tracers

Below an adit, acid and metals use up bicarbonate and settle out, so a fit on every ion is often
poor. Name the ions that only mix, and the CSV shows what the others lost or gained:

    tmp/main example/samples.csv --ions example/ions.csv --mix Adit Upstream \
      --tracer Mg --tracer SO4 --csv -o shares.csv

The bridge's salty sample of 2025-12-10 now gets a share of 3.4%, and has 96 mg/L more Na and 147
mg/L more Cl than that blend. Leave out `--csv` for the figure, which names the tracers above its
table.

The share, the misfit and the test for sources that are too alike use only the tracers. Completeness,
flags, marks and mixing lines still use every ion.

### The table as CSV

With `--csv`, there's a header, and then a row for each sample, in the table's order. Its numbers are
the figure's, without `%` or `+`. The columns from `source` on are there only with `--mix`.

| Column | Meaning |
|-|-|
| `site`, `number`, `date` | The number is the sample's place at its site, even if it's incomplete. |
| `positive_meq_l`, `negative_meq_l`, `imbalance_pct` | These are its charges, and their balance. |
| `note` | This is the table's warning, or its reason for no share. |
| `source` | This is `first` or `second`, on all of a source's rows. |
| `share_pct`, `misfit_pct` | These are the share that's from the first source, and the misfit. |
| `worst_ion` | If the misfit is above 0, this is the fitted ion that's furthest from the blend in meq/L. |
| `first_date`, `second_date` | These say when the sources were sampled. |
| `Fe change`, and so on for every ion | If there's a share, this is the sample minus the blend, in mg/L. A loss is negative. |

## Limits

### What a share can't tell you

- **A close fit shows that a stream could be such a mixture, and not that it is one.** The fit assumes
  that its ions only mix. Where iron settles out or acid uses up bicarbonate, the misfit rises.
- **A close fit speaks only for the ions that were fitted.** The fewer the tracers, the easier it is
  to get. If a tracer does react, the share and every change can be wrong while the misfit stays
  small.
- **A tracer that's undetected, or carries little of the tracers' charge, can't test a fit.** With SO4
  and a trace of Li as the tracers, the fit rests on SO4 alone, so a water that's no blend can pass.
- **A share that's much smaller than its misfit may be false.** A share of 0.22% with a misfit of
  8.62% doesn't show that any of the water is from the first source.
- **"The fit is poor" speaks only for the least-squares share.** Another blend may be within the
  limit.
- **A source's sample may be out of date.** The nearest is used however far off it is, and a pin hides
  any real change in the source. In the example, the upstream water drifts, and the pin above costs
  both samples of June 2026 their shares.

### Small amounts

- **`<25` counts as 0, however high the limit.** That can show a false loss, or cost a sample its
  share.
- **A change of under 0.5 µg/L reads `0.000`,** even if it's all that there was of the ion.
- **Tracers are fitted down to 1e-15 meq/L in all,** which is about 0.0000001 ng/L of caesium, as
  accurately as major ions. If the sample or the stronger source has some of the tracers, but less
  than that, the table says "No share: the tracers are too dilute". A sample has "none of the
  tracers" only if each is 0 or written with `<`.
- **A share is a whole number of millionths.** So if one source has about a million times as much of
  the tracers as the sample, even a true blend can get "the fit is poor".

### The files

- **A file must be UTF-8, with commas, and end its lines in LF or CR LF.** Semicolons, other encodings
  and bare CRs are refused.
- **An ion can land in the wrong corner.** Bicarbonate under a name such as `ANC` counts as chloride
  if another ion fills the HCO3 corner. Only the axis's label shows that, and a label that's cut
  short can hide it, so point at the label to read all of it.
- **The ion table's other columns are ignored,** with no note. So a misspelled `corners` has no
  effect.
- **Stray quotes can still hide a sample.** Where a wrapped cell has split a row over several lines,
  ditto marks stop the run, but quotes that touch other text, such as `"dry` and `12"`, can get past.
- **Accents and other lookalikes tell names apart.** `Wéir` isn't `Weir`, `ΠΗΓΗ` isn't `Πηγή`, and a
  Cyrillic `е` isn't a Latin `e`.

### The figure and the CSV

- **Marks can cover each other,** so a flag's ring may be around another sample. The table is right.
- **The legend has room for 12 sites,** and marks repeat after 40. The table lists every site.
- **Text that's too long for its place is cut short** with `…`, and shown whole as a tooltip. Its
  width is worked out for the figure's fonts: Arial, Liberation Sans or Helvetica Neue. Letters
  beyond the common Latin, Greek and Cyrillic ones are allowed plenty of room, so such a name may be
  cut sooner than it need be. Without any of those fonts, or with rare signs such as `‱`, text can
  still overrun.
- **A spreadsheet may take a name for a formula,** and run it, if it begins with `=`, `+`, `-` or `@`.
  The names of sites and ions go into the CSV unaltered, since `-120 m level` is a fair name for a
  site. If you have such a name, or the files came from someone else, import the CSV with formulas
  turned off, or with its names as text.

## What's proved, and what's tested

Stet's compiler **proves** the rules below for every input, as far as "Where the proofs stop" says. To
check them, run `stet prove`, and to run the tests, `stet test --scripts`.

These are proved of the samples:

- Each row that's read becomes one sample, and a sample with a blank is never complete.
- Each ion is read from the column with its name, and never from the sites' or the dates' column.
- Sorting a site's samples by date loses none, and those from one day keep their order.

These are proved of the figure and the CSV:

- A complete sample gets exactly three marks, one inside each panel, and an incomplete one gets none.
  The triangles' marks are at its shares of charge, and the diamond's is projected from those two.
- Its marks, in the diagram and the table, have its own site and number. They're flagged exactly
  when its charges disagree by more than the tolerance.
- In each panel, a site's marks are all linked in date order, and never to another site's.
- The legend pairs each of the first 12 sites with its own name.
- The table and the CSV each have one row for every sample, under its own site and number.
- With `--mix`, each row gets its own sample's estimate. A sample that's flagged, incomplete or from
  a source gets none.
- The table calls the sources first and second in the same order as the estimates do.

These are proved of the sources:

- Two different sites are accepted as sources exactly when each has a balanced sample. For a pinned
  source, it must be from the pinned day.
- Without a pin, an estimate uses the source's balanced sample that's nearest in date. A tie goes to
  the earlier one.
- With a pin, every estimate uses the source's first balanced sample of the pinned day. Its samples
  from other days never change a share, a misfit or the reason for having no share.

These are proved of the shares:

- A share is given only if it's between 0 and 1, and that blend of the sources is within the misfit
  limit of the sample, in the fitted ions. It's the least-squares share, to a millionth.
- An estimate lacks a share only if that share is out of range or fits poorly, the sources are too
  alike, the sample has no charge in the tracers, or it or the stronger source has under 1e-15 meq/L
  of them. A sample that has so little never gets a share.
- Unless they're that dilute, sources are called too alike exactly as "The method" says, and then give
  no share. With a misfit limit of up to 25%, no share comes from two that would each pass as a close
  fit for the other.
- The tracers are just the ions that were named, and each must be in the ion table. Another ion's
  values never change a share, a misfit or the reason for having no share, so long as the same
  samples stay complete and balanced.
- A share that's out of range has the misfit of the nearer source alone.
- Where there's a misfit above 0, the worst ion is the fitted one that's furthest from the blend. A
  tie goes to the earlier in the ion table.
- An estimate has changes exactly when it has a share. Each is the sample's mg/L minus that blend's,
  in floating point.

**Where the proofs stop:**

- **They hold for rounded charges, and not for the file's own numbers.** For marks and flags, each
  ion's charge is first rounded to a millionth of a meq/L. For a fit, it's rounded to 13 figures, and
  no finer than 1e-24 meq/L. So that this doesn't tip a tie, a misfit or the sources' difference is
  let off a hundred-billionth of the total charge, and 1e-24 meq/L for each ion.
- They begin after a file has been split into rows and cells.
- They end where a mark, a link, a name or a row is about to be written. They show that it's given
  the right sample and estimate, but not what text is written for it, or that this reaches the file.
- They don't rule out a crash.

**These jobs are only tested:**

- Reading the options and the CSV and passing them on, skipping empty rows, refusing stray quotes,
  matching names, filing each row under its site and date, and that a row with all of its values
  counts as complete.
- Refusing a wrong `--pin` or `--tracer` option, such as a single tracer, and the message for a pinned
  day with no usable sample.
- Keeping each ion's mg/L, converting it to charge, and choosing an ion's corner.
- That shares and reasons hold in the file's own numbers, with tracers from 10,000 mg/L down to 1e-30,
  and that only 0 or `<` counts as none of a tracer.
- Turning a point into pixels, and a site into a colour and a shape.
- The axes, arrows, key and mixing lines, the table's words, numbers and bars, cutting long names
  short, and putting the SVG together and saving it.
- The lines that name the tracers.
- The CSV's order, headings, rounding and quotes, that each cell has the right value or is empty, and
  that the CSV agrees with the figure's table.

The tests read finished figures and CSV back and compare them with a separate model, on random
surveys of up to 13 ions and 20 sites, with repeated dates, blanks, flagged samples, tracers and pins.
They also run 30,000 samples through the built program. Where Chromium is installed, it measures some
600 figures of long text, to check that none runs off the page or over other text. That has been run
with Liberation Sans, which has Arial's widths, but not with Helvetica Neue. Nothing checks that
pointing at a mark picks out the other two.

**The program checks as it runs** that no ion is in the wrong sign's triangle, that the waters in a
fit have the same number of ions, and that no number overflows and no index is out of range.
