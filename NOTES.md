# Notes

## Open questions about the spec
- **Does an invisible character count between a Greek iota subscript and an accent?** It doesn't, so
  `ᾳ`, U+200B, U+0301 is the same person as `ᾴ`. That parts it from `αι`, U+200B, U+0301, though
  only case divides those two. Keeping both matches would make `άι` and `αί` one person.

## Rules that must always hold
1. Orders after the cutoff never influence the fit.
2. Longer silence never raises a customer's chance of being active, under one fit.
3. The contact list never costs more than the budget, to the cent.
4. Nobody who opted out or was contacted too recently is on the list, whatever invisible characters
   their name has in either file.
5. Nobody is on the list twice.
6. Nobody is listed under one spelling who has bought later, through `--as-of`, under another.
7. Nobody else who qualifies is left off while the budget could pay for them, unless they're already
   listed under another spelling.
8. A row that can't be read stops the run. It's never skipped or guessed at.

## Other rules that a user would notice
- A purchase is a day on which the customer ordered. That day's amounts are added up, and an order
  for 0.00 counts.
- Orders on the cutoff day are in the fit. Orders after `--as-of` are left out, with a warning.
- A chance of under 1e-16 may be taken as 0.
- There's no fit unless somebody bought on two different days by the cutoff.
- Spaces around a cell, and the case of a column's name, are ignored.
- Some spellings are one person for opt-outs, earlier contacts, later purchases, "nobody twice" and
  the warning of customers with no orders:
  - Case doesn't count. Turkish's I, ı, İ and i are one letter, so no dot above an i counts.
  - Invisible characters (Unicode's default ignorable code points) count for nothing. Names that
    have nothing else are accepted, and are all one person.
  - Each of Unicode's space separators is an ordinary space. Spaces at the ends are ignored, even
    behind an invisible character, but `Ann Lee` and `AnnLee` are two people.
- Spellings' histories are never merged, since case matters in some shops' ids. The one that bought
  last is judged by its own figures, and bars the others whether or not it qualifies. If several
  share that day, none bars another.
- The summary's "drifted and worth a reminder" counts every spelling that qualifies, including those
  left off for an opt-out, a recent contact or a later purchase.
- A customer may have many rows in the contact file. One opt-out stands whatever the others say, and
  a contact dated after `--as-of` is too recent. Someone with no row may be contacted.
- `opted_out` may also be true, false, 1 or 0, in any case. A blank one is refused.
- `score` lists customers by the bytes of their names, and that order breaks a tie on the list.
- `check` leaves out, and counts, those who first bought after the cutoff. It needs at least one
  held-back day, and a poor forecast doesn't change its exit code or stop `remind`.
- `check` adds up its forecasts as floats, in no set order. So the last cent of a total in the
  billions can differ between two files that have the same orders.
- There's a warning if the newest order through `--as-of` is over a week before it, or if the
  contact file names customers who have no orders. Warnings and the list's summary go to standard
  error.
- An option that's given twice is refused, so there's just one contact file.
- `--out` saves all of a result or none of it, and never replaces an input.
