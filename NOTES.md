# Notes

## Rules that must always hold

1. A sample whose positive and negative charges disagree beyond the tolerance is flagged, and no
   other is.
2. A flagged sample never gets a mixing share, and never stands for a source, even a pinned one.
3. Every complete sample gets exactly three matching marks, and an incomplete one gets none.
4. A mark is where the sample's shares of charge put it, and the diamond's is projected from the
   other two.
5. A mixing share is reported only when it's between zero and one, and blending the sources in
   that share comes close to the sample in the ions that are fitted. That's in the file's own
   numbers, however dilute they are, and rounding may tip only a near tie.
6. A site's samples are linked in date order, and never to another site's.
7. No sample goes missing: each one is listed, with the reason for any mark or share that it lacks.
8. Replacing a space in a name by other white space never changes a sample's site, or any share.
9. No share is given for sources that are too alike, and no other sources are called so.
10. The printed table, without tooltips or colour, says which source the shares are from.
11. An ion that isn't a tracer never changes a share, so long as the same samples stay complete and
    balanced.
12. Changes are given exactly where a share is, and each is the sample minus that share's blend.
13. The CSV and the figure's table agree on every sample, number and reason.
14. Every estimate takes a pinned source from the pinned day, and that source's samples from other
    days never change a share.
15. Writing a name in capitals, with the other apostrophe or with an invisible character never changes
    a sample's site, unless it loses an accent.
16. A whole row never vanishes into another row's cell, so ditto marks stop the run even in a row
    that a wrapped cell has split. The owner has accepted one limit: stray quotes that touch other
    text, such as `"dry` and `12"`, can still hide a sample in such a row.

## Other rules that a user would notice

- Names of sites, ions, columns and corners, those after `--mix`, `--pin` and `--tracer`, and the
  words that choose an ion's corner all match in the same way, whatever the spaces around them. Inside
  a name, any run of white space, including tabs, line breaks and non-breaking spaces, matches one
  space, but `Mainadit` isn't `Main adit`.
- A control character that isn't white space counts as invisible. A name with nothing visible in it
  counts as blank.
- A file has commas, is UTF-8, and ends its lines in LF or CR LF. Semicolons, other encodings and
  bare CRs are refused.
- Every ion joins a corner, even iron, aluminium and acid, and the axes name them all.
- An ion with an unknown name goes to a corner by its charge. So bicarbonate under a name such as
  `ANC` counts as chloride if another ion fills the HCO3 corner, and only the axis's label shows it.
- A samples column that isn't in the ion table, such as pH, is left out, with a note on standard
  error, unless it has neither a name nor a value. An ion with no column is an error, and so is one
  named `site` or `date`.
- A cell that isn't a number, is negative, or takes a sample past 1,000 equivalents per litre stops
  the run, with its line, even if the sample is incomplete. So does a row with too few or too many
  cells, a repeated column name, or a file with no samples. Rows of empty cells are skipped,
  whatever their width, and even above the header.
- A sample is complete if it has a value for every ion in the ion table, and some charge of each
  sign. A blank isn't taken for zero, so one unmeasured trace metal keeps a sample off the diagram.
- A mark's number is the sample's place among its site's dates, counting incomplete ones. Samples
  from one day keep the file's order.
- Links pass through flagged samples, and over incomplete ones.
- `--tolerance` and `--max-misfit` are 5% and 10% by default. They're from 0 to 100, with at most
  two decimal places.
- An imbalance or a misfit that's exactly at its limit passes. Both are shown rounded away from 0.
  An imbalance is worked out from charges that are rounded to millionths of a meq/L, and a misfit
  from a share that's rounded to a millionth, which can tip an exact tie.
- A share that's outside 0 to 1 by any amount isn't reported, and is never moved into range.
- A sample that would pass for either source keeps its share, so long as the sources aren't too
  alike. If they're 16% apart, a sample halfway between them is within 10% of both, and gets 50.0%.
- The tracers' order doesn't matter, and a repeat counts once. Fewer than two different names, or
  `--tracer` without `--mix`, exits with 2 before any file is read. A name that isn't in the ion
  table exits with 1.
- "No share: it has none of the tracers" and "No share: the tracers are too dilute" have no misfit.
  If several of the fit's reasons apply, sources that are too dilute come first, then sources that
  are too alike, and then a sample with none of the tracers or too little.
- With `--tracer`, the figure names every tracer just above its table, in the ion table's order and
  spelling. No name is cut short there, and the list takes as many lines as it needs. Commas
  part the names, or semicolons if one of them has a comma.
- Unless a source is pinned, its balanced sample that's nearest in date stands for it, however far
  off that is. If two are equally near, the earlier date wins, and then the file's order.
- A pinned source's first balanced sample in the file from the pinned day stands for it. If it has
  none that day, the run exits with 1 and gives the site and the date, even if no estimate needs it.
- `--pin` without `--mix`, for a site that isn't a source, twice for one source (even with the same
  date) or with a date that isn't real exits with 2 before any file is read.
- The sources' own samples get no share. A source with no balanced sample is an error.
- In the table, the sources' names are followed by "(first source)" and "(second source)", in the
  order of `--mix`. Those words are never cut. If the first's name is over 18 characters wide, or
  too wide for the column, the shares' heading reads "Share of the water from the first source".
- The legend has room for 12 sites, and the table lists them all. Marks repeat after 40 sites.
- Text is cut short if it's too wide for its place, or has too many characters for it, such as 70 for
  the title, 40 for an axis and 28 for the legend. Even a misfit is, at about 15 digits. But if that
  would leave the two sources alike in the table, their names are whole there, and fitted to its
  width.
- The CSV's lines end in LF, and a cell is quoted only if it holds a comma, a quote or a line break.
  No text is cut short, and a cell that doesn't apply is empty. `--title` has no effect on it.
- Names go into the CSV unaltered, even one that a spreadsheet may take for a formula.
- If two fitted ions are equally far from the blend, the earlier in the ion table is `worst_ion`.
  Rounding can tip that tie too. A true blend whose share isn't a whole number of millionths, such
  as a third, can get a misfit of 0.01%, and so a worst ion.
- A change is worked out from the file's own mg/L and the share to a millionth. It's rounded to
  three decimals, with a half going away from 0, and is never `-0.000`.
- `--out` refuses to replace an input, and saves the whole figure or CSV, or nothing.
