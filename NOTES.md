# Notes

## Open questions about the spec

- **Should a share be withheld when the sample would pass for either source?** Sources that are up
  to twice the misfit limit apart can do this. If they're 16% apart, a sample halfway between them
  is within 10% of both, so every share fits, and the table says 50.0%. It's shown because those
  sources aren't too alike.

## Rules that must always hold

1. A sample whose positive and negative charges disagree beyond the tolerance is flagged, and no
   other is.
2. A flagged sample never gets a mixing share, and never stands for a source.
3. Every complete sample gets exactly three matching marks, and an incomplete one gets none.
4. A mark is where the sample's shares of charge put it, and the diamond's is projected from the
   other two.
5. A mixing share is reported only when it's between zero and one, and blending the sources in
   that share comes close to the sample.
6. A site's samples are linked in date order, and never to another site's.
7. No sample goes missing: each one is listed, with the reason for any mark or share that it lacks.
8. Replacing a space in a name by other white space never changes a sample's site, or any share.
9. No share is given for sources that are too alike, and no other sources are called so.
10. The printed table, without tooltips or colour, says which source the shares are from.

## Other rules that a user would notice

- Names of sites, ions and columns, and those after `--mix`, match whatever their case and the
  spaces around them. Inside a name, any run of white space, including tabs, line breaks and
  non-breaking spaces, matches one space, but `Mainadit` isn't `Main adit`. A site is shown as it
  was first spelled.
- A file has commas, is UTF-8, and ends its lines in LF or CR LF. Semicolons, other encodings and
  bare CRs are refused.
- Every ion joins a corner, even iron, aluminium and acid, and the axes name them all.
- An ion with an unknown name goes to a corner by its charge. So bicarbonate under a name such as
  `ANC` counts as chloride if another ion fills the HCO3 corner, and only the axis's label shows it.
- A samples column that isn't in the ion table, such as pH, is left out, with a note on standard
  error, unless it has neither a name nor a value. An ion with no column is an error, and so is one
  named `site` or `date`.
- A cell that isn't a number, is negative, or takes a sample past 1,000 equivalents per litre stops
  the run, with its line, even if the sample is incomplete. So does a row with too few or too many
  cells, a repeated column name, or a file with no samples. Rows of empty cells are skipped,
  whatever their width, and even above the header.
- A sample is complete if it has a value for every ion in the ion table, and some charge of each
  sign. A blank isn't taken for zero, so one unmeasured trace metal keeps a sample off the diagram.
- A mark's number is the sample's place among its site's dates, counting incomplete ones. Samples
  from one day keep the file's order.
- Links pass through flagged samples, and over incomplete ones.
- `--tolerance` and `--max-misfit` are 5% and 10% by default. They're from 0 to 100, with at most
  two decimal places.
- An imbalance or a misfit that's exactly at its limit passes. Both are shown rounded away from 0.
  They, and the sources' difference, are worked out from charges and shares that are rounded to
  millionths, which can tip an exact tie.
- A share that's outside 0 to 1 by any amount isn't reported, and is never moved into range.
- A source's balanced sample that's nearest in date stands for it, however far off that is. If two
  are equally near, the earlier date wins, and then the file's order.
- The sources' own samples get no share. A source with no balanced sample is an error.
- In the table, the sources' names are followed by "(first source)" and "(second source)", in the
  order of `--mix`. If the first's name is over 18 characters wide, the shares' heading reads "Share
  of the water from the first source".
- The legend has room for 12 sites, and the table lists them all. Marks repeat after 40 sites.
- A name that's too long for its place is cut short, and shown in full as a tooltip. But if that
  would leave the two sources alike in the table, their names are whole there, and fitted to its
  width.
- `--out` refuses to replace an input, and saves the whole figure or nothing.
