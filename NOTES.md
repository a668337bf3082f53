# Notes

## Rules that must always hold

1. A sample is flagged exactly when its positive and negative charges disagree beyond the tolerance.
   It then never gets a mixing share, and never stands for a source, even a pinned one.
2. Every complete sample gets exactly three matching marks, and an incomplete one gets none. A mark is
   where the sample's shares of charge put it, and the diamond's is projected from the other two.
3. A site's samples are linked in date order, and never to another site's.
4. No sample goes missing: each one is listed, with the reason for any mark or share that it lacks.
   A whole row never vanishes into another row's cell, so ditto marks stop the run even in a row that
   a wrapped cell has split. The owner has accepted one limit: stray quotes that touch other text,
   such as `"dry` and `12"`, can still hide a sample in such a row.
5. Writing a name with other white space, in capitals, with the other apostrophe or with an invisible
   character never changes a sample's site or any share, unless the name loses an accent.
6. A mixing share is reported only when it's between zero and one, and blending the sources in
   that share comes close to the sample in the ions that are fitted. That's in the file's own
   numbers, however dilute they are, and rounding may tip only a near tie.
7. No share is given for sources that are too alike, and no other sources are called so.
8. An ion that isn't a tracer never changes a share, so long as the same samples stay complete and
   balanced.
9. Every estimate takes a pinned source from the pinned day, and that source's samples from other
   days never change a share.
10. Changes are given exactly where a share is, and each is the sample minus that share's blend.
11. The printed table, without tooltips or colour, says which source the shares are from.
12. The CSV and the figure's table agree on every sample, number and reason.

## Other rules that a user would notice

### The options

- `--tolerance` and `--max-misfit` are from 0 to 100, with at most two decimal places.
- The tracers' order doesn't matter, and a repeat counts once.
- A wrong option is refused before any file is read. That includes a pin for a site that isn't a
  source, a second pin for one source even with the same date, and a date that isn't real.
- `--out` refuses to replace an input, and saves the whole figure or CSV, or nothing.

### The files

- Spaces around a name don't count, but `Mainadit` isn't `Main adit`. A control character that isn't
  white space counts as invisible, and a name with nothing visible in it counts as blank.
- A samples column that isn't in the ion table, such as pH, is left out, with a note on standard
  error, unless it has neither a name nor a value. An ion with no column is an error, and so is one
  named `site` or `date`.
- A cell that isn't a number, is negative, or takes a sample past 1,000 equivalents per litre stops
  the run, with its line, even if the sample is incomplete. So does a row with too few or too many
  cells, a repeated column name, or a file with no samples.
- Rows of empty cells are skipped, whatever their width, and even above the header.
- A sample is also incomplete if it has no positive charge, or no negative charge.

### The estimates

- An imbalance and a misfit are shown rounded away from 0.
- If a source has two balanced samples on its nearest day, the first in the file stands for it.
- A source with no usable sample stops the run, even if no estimate needs it. For a pinned source, the
  message gives the site and the date.
- Sources that are too alike, a sample with none of the tracers, and tracers that are too dilute give
  no misfit. If several reasons apply, sources that are too dilute come first, then sources that are
  too alike, and then a sample with none of the tracers or too little.
- A true blend whose share isn't a whole number of millionths, such as a third, can get a misfit of
  0.01%, and so a worst ion. Rounding can tip an exact tie with a limit, or for the worst ion.

### The figure

- A mark's number is the sample's number in the CSV. Links pass through flagged samples, and over
  incomplete ones.
- The tracers are named in the ion table's order and spelling. No name is cut short there, and the
  list takes as many lines as it needs. Commas part the names, or semicolons if one has a comma.
- In the table, the sources' names are followed by "(first source)" and "(second source)", which are
  never cut. If the first's name is over 18 characters wide, or too wide for the column, the shares'
  heading reads "Share of the water from the first source".
- Text is also cut short if it has too many characters for its place, such as 70 for the title, 40 for
  an axis and 28 for the legend. Even a misfit is, at about 15 digits. But if cutting would leave the
  two sources alike in the table, their names are whole there, and fitted to its width.

### The CSV

- Its lines end in LF, and a cell is quoted only if it holds a comma, a quote or a line break. No text
  is cut short, and a cell that doesn't apply is empty. `--title` has no effect on it.
- A change is worked out from the file's own mg/L and the share to a millionth. It's rounded to three
  decimals, with a half going away from 0, and is never `-0.000`.
