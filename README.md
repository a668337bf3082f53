# piper

Draws a Piper diagram of water samples as SVG, and tests whether each looks like a mixture of two
sources. Positive ions go in the left triangle, negative ions in the right one, and both are
projected into the diamond above. Arrows link each site's samples through time. A table below lists
every sample with its charge balance, and its mixing share or the reason that it has none.

    stet build
    tmp/main example/samples.csv --ions example/ions.csv --mix Adit Upstream -o piper.svg

Open piper.svg in a browser, and point at a mark to pick out its sample's other two. The example's
data is made up. The adit's share of the water at the weir falls from 41% to 3%, one analysis
doesn't balance, and winter road salt spoils the fit at the bridge.

| Option | Meaning |
|-|-|
| `--ions FILE` | The ion table, which is required. |
| `--mix SITE SITE` | The two sources. Each other sample gets the share that's from the first. The table says which is first. |
| `--pin SITE DATE` | Takes that source from that day's sample in every estimate, in place of the nearest. It needs `--mix`, and may be given once for each source. |
| `--tracer ION` | An ion to fit the shares on, given once for each. It needs `--mix`, and at least two different ions. Without it, every ion is fitted. |
| `--tolerance PERCENT` | The largest imbalance that isn't flagged. 5 by default. |
| `--max-misfit PERCENT` | The largest misfit that still gives a share. 10 by default. It also sets how different the sources must be. |
| `--title TEXT` | The figure's heading. |
| `--csv` | Writes the table as CSV instead of the figure. |
| `-o FILE` | Saves the figure or the CSV instead of printing it. |

It exits with 1 for a mistake in the data, the sources or a tracer's name, or a pinned day with no
usable sample. It exits with 2 for a wrong option or a file that can't be read, and with 3 if the
output can't be written. Flagged samples aren't themselves an error.

## Pinning a source

The nearest sample isn't always the one to trust, as when it was taken after road salting. To choose
the day yourself, give it as it's written in the samples:

    tmp/main example/samples.csv --ions example/ions.csv --mix Adit Upstream \
      --pin Upstream 2025-09-10 -o piper.svg

Shares, misfits, reasons, changes and mixing lines now all follow that sample, with or without
tracers, and the table and the CSV give its date. The source's other samples keep their marks, links
and rows. The adit has no pin here, so it still goes by the nearest date.

**A pin can't choose a flagged sample.** It takes the first in the file from that day that's complete
and balanced. If there's none, the run stops, and says whether they were flagged.

A pin also hides any real change in the source. In the example, the upstream water drifts, and this
pin costs both samples of June 2026 their shares.

## Tracers

Below an adit, acid and metals use up bicarbonate and settle out, so a fit on every ion is often
poor. Name the ions that only mix, and the CSV shows what the others lost or gained:

    tmp/main example/samples.csv --ions example/ions.csv --mix Adit Upstream \
      --tracer Mg --tracer SO4 --csv -o shares.csv

The bridge's salty sample of 2025-12-10 now gets a share of 3.4%, and has 96 mg/L more Na and 147
mg/L more Cl than that blend. Leave out `--csv` for the figure, which names the tracers above its
table.

The share, the misfit and the test for sources that are too alike use only the tracers. Completeness,
flags, marks and mixing lines still use every ion.

**A close fit speaks only for the ions that were fitted.** It says nothing of the others, and the
fewer the tracers, the easier it is to get. If a tracer does react, the share and every change can be
wrong while the misfit stays small.

## The table as CSV

There's a header, and then a row for each sample, in the table's order. Its numbers are the figure's,
without `%` or `+`. The columns from `source` on are there only with `--mix`.

| Column | Meaning |
|-|-|
| `site`, `number`, `date` | The number is the sample's place at its site, even if it's incomplete. |
| `positive_meq_l`, `negative_meq_l`, `imbalance_pct` | Its charges, and their balance. |
| `note` | The table's warning, or its reason for no share. |
| `source` | `first` or `second`, on all of a source's rows. |
| `share_pct`, `misfit_pct` | The share that's from the first source, and the misfit. |
| `worst_ion` | If the misfit is above 0, the fitted ion that's furthest from the blend in meq/L. |
| `first_date`, `second_date` | When the sources were sampled. |
| `Fe change`, and so on for every ion | If there's a share, the sample minus the blend, in mg/L. A loss is negative. |

**A spreadsheet may take a name for a formula,** and run it, if it begins with `=`, `+`, `-` or `@`.
The names of sites and ions go into the CSV unaltered, since `-120 m level` is a fair name for a
site. If you have such a name, or the files came from someone else, import the CSV with formulas
turned off, or with its names as text.

## The two files

Both are CSV with a header. The **ion table** has the columns `ion`, `mass` (g/mol) and `charge`
(such as `2` or `-1`). Each ion counts toward one of six corners, and each corner needs an ion. To
choose one yourself, add a `corner` column. Otherwise:

| Corner | Ions |
|-|-|
| `Ca` | Calcium |
| `Mg` | Other ions with a charge of +2 or more, such as Mg, Fe and Al |
| `Na` | Ions with a charge of +1, such as Na, K and H |
| `HCO3` | HCO3, CO3 and alkalinity |
| `SO4` | HSO4, and other ions with a charge of −2 or less, such as SO4 |
| `Cl` | Other ions with a charge of −1, such as Cl, F and NO3 |

Calcium, HCO3, CO3, HSO4 and alkalinity are known by their formulas or English names, among any other
words, as in `Total alkalinity`. Every other name goes by its charge, so check the axes' labels.

In choosing a corner, everything from a name's first `(`, or from the word `as` in any letter case,
is ignored. So `Nitrate as CaCO3` goes with Cl, and `Mg (Ca-corrected)` with Mg. That part is
ignored even where it's what names the ion, so `Hardness (Ca)` needs the `corner` column. The whole
name still finds the ion's column and labels its axis.

The **samples** have the columns `site` and `date` (such as `2026-03-14`), and one for each ion, in
mg/L. A value such as `<0.1` counts as 0. A blank means "not measured", which makes the sample
incomplete: it's listed, but not plotted.

Names match in any letter case, and any run of white space inside one matches a single space.

## The method

- An ion's **charge** in meq/L is its concentration ÷ its mass × the size of its charge.
- The **imbalance** is (positive − negative) ÷ (positive + negative).
- The **share** is the part of the volume that's from the first source, by a least-squares fit of
  each fitted ion's meq/L. Each source is represented by its balanced sample that's nearest in date,
  unless it's pinned.
- The **misfit** is the difference between that blend and the sample, summed over the ions, as a
  percentage of the sample's total charge.
- The sources are **too alike** for a share if their difference, summed over the ions as a
  percentage of the stronger one's total charge, is at most the misfit limit. For this purpose only,
  a limit below 5% counts as 5%, and one above 25% counts as 25%.
- With tracers, those sums and totals are over the tracers alone.

The fit assumes that its ions only mix. Where iron settles out or acid uses up bicarbonate, the
misfit rises. A close fit shows that a stream could be such a mixture, and not that it is one.

## What's proved, and what's tested

**Proved** for every input, starting from each ion's charge rounded to a millionth of a meq/L:

- There are as many samples as rows that were read, and a sample with a blank is never complete.
  Each ion is read from the column with its name, which is never that of the sites or the dates.
  Putting a site's samples in order loses none, and leaves them by date, with those from one day in
  the order that they came in.
- A sample's marks are flagged exactly when its charges disagree by more than the tolerance.
- A complete sample gets exactly three marks, one inside each panel, with its own site, number and
  flag. An incomplete one gets none. The triangles' marks are at its shares of charge, and the
  diamond's is where their projections meet.
- A site with two or more complete samples is linked in each panel, through all of its own marks in
  date order, and no others.
- The legend pairs each of the first 12 sites with its own name. The table has one row for each
  sample, below its site's name, and a mark there has the same site, number and flag as the diagram's.
  Each source's name is drawn with its role, first or second, in the order of the estimates.
- A source with no pin is all of the named site's balanced samples, and no others. The one that
  stands for it is the nearest in date, and of those that tie, the earliest. Two different sites are
  accepted as sources exactly when each has a balanced sample, from its pinned day if it has one.
- Every estimate takes a pinned source from its first balanced sample of the pinned day. Adding,
  removing or changing its samples from other days never changes a share, a misfit or the reason for
  having none.
- With `--mix`, a sample's row gets that sample's estimate, unless it's flagged, incomplete or from
  a source. Those get none.
- A share is given only if it's between 0 and 1, and blending the sources in that share comes
  within the misfit limit of the sample, in the fitted ions. It's the least-squares share, to a
  millionth. It's withheld only if it's out of range, the fit is poor, the sources are too alike or
  the sample has none of the tracers.
- The tracers are just the ions that were named, and are refused only if one isn't in the ion table.
  Another ion never changes a share, a misfit or the reason for having none, so long as the same
  samples stay complete and balanced.
- Sources that are too alike give no share, and no others are found to be so. With a misfit limit of
  up to 25%, no share comes from two sources that would each pass as a close fit for the other.
- The CSV has one row for each sample, made from its own site, number and estimate, as the table's
  is.
- The worst ion is the fitted one that's furthest from the blend, and the earliest of those that
  tie. There's one unless the fit is exact, or has no misfit.
- An estimate has changes exactly when it has a share. Each is the sample's mg/L minus that share's
  blend, in floating point.

**Where the proofs stop.** They cover calls that return, so they don't rule out a crash. They begin
after the CSV has been split into rows and cells. They end at the calls that draw a mark, a link, a
legend entry, a site's name, a row or a share: they show that each is made with the right values,
but not what SVG or CSV it writes, or that this ends up in the file.

**Only tested:**

- Reading the options and the CSV and passing them on, skipping empty rows, matching names, filing
  each row under its site and date, and that a row with all of its values counts as complete.
- Refusing a wrong `--pin`, and the message for a pinned day with no usable sample.
- Keeping each ion's mg/L, converting it to charge, and choosing an ion's corner.
- Turning a point into pixels, and a site into a colour and a shape.
- The axes, arrows, key and mixing lines, the table's words, numbers and bars, cutting long names
  short, and putting the SVG together and saving it.
- The lines that name the tracers.
- The CSV's order, headings, cells, rounding and quotes, and that they agree with the figure's table.

The tests read finished figures and CSV back and compare them with a separate model, on random
surveys of up to 13 ions and 20 sites, with repeated dates, blanks, flagged samples, tracers and pins.
They also run 30,000 samples through the built program. No test shows the figure in a browser, so
the effect of its style sheet, such as picking out a sample's marks, isn't checked.

**Checked at run time:** that no ion is in the wrong sign's triangle, that the waters in a fit have
the same number of ions, and overflow and indexes.
