# Notes

## Open questions about the spec

- **What is a complete sample?** Here it has a value for every ion in the ion table, and some
  charge of each sign. A blank isn't taken for zero, so one unmeasured trace metal keeps a sample
  off the diagram.
- **How large is the tolerance, and how close is a close fit?** The spec gives no numbers. The
  defaults are 5% and 10%, and each has an option.
- **Which sample stands for a source that was sampled many times?** Here it's the balanced one
  nearest in date, however far off that is. An average would hide the change in a seep that's
  being cleaned up.
- **Where do iron, aluminium and acid go?** A Piper diagram has no corner for them, but they can
  carry much of mine water's charge. Here every ion joins a corner, and the axes name them all.

## Rules that must always hold

1. A sample whose positive and negative charges disagree beyond the tolerance is flagged, and no
   other is.
2. A flagged sample never gets a mixing share, and never stands for a source.
3. Every complete sample gets exactly three matching marks, and an incomplete one gets none.
4. A mark is where the sample's shares of charge put it, and the diamond's is projected from the
   other two.
5. A mixing share is reported only when it's between zero and one, and blending the sources in
   that share comes close to the sample.
6. A site's samples are linked in date order, and never to another site's.
7. No sample goes missing: each one is listed, with the reason for any mark or share that it lacks.
