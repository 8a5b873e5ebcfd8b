# Notes

## Open questions about the spec
None.

## Rules that must always hold
1. Orders after the cutoff never influence the fit, or who is in it. So the fit judges each average
   for `--trade-over` through the cutoff, and so does the test of whether there's anything to fit.
2. Longer silence never raises a customer's chance of being active, under one fit.
3. The contact list never costs more than the budget, to the cent.
4. Nobody who opted out or was contacted too recently is listed or held out, under any spelling in
   any file, even a trade account's. Every row of the log is a contact.
5. Nobody is in a campaign twice, whether listed or held out.
6. Nobody is listed or held out under one spelling who has bought later, through `--as-of`, under
   another, even one that's a trade account or doesn't qualify. If several spellings share the last
   day, none bars another.
7. Nobody who has used up their tries, under any of their spellings, is listed or held out.
8. With `--trade-over`, no trade account is scored, listed or held out, and nobody is taken for one
   who isn't.
9. Anyone else who qualifies is listed or held out while the budget can pay for another reminder,
   unless they're already in the campaign under another spelling.
10. With `--record`, no list goes out unrecorded. The log gains exactly those listed and held out,
    and loses nothing. Nothing else changes the log.
11. A row that can't be read stops the run. It's never skipped or guessed at.
12. Counting the prior, no fit is worse than the better of the searches from the first two starts,
    `few_leave` and `most_leave` in src/model.stet.
13. No campaign is recorded more than 31 days after the newest order through its date.
14. Each of these warnings is given exactly when its rule says, and changes no figure, list or exit
    code:
    - `remind` and `results` count each person who has a logged row through `--as-of`, and no order
      by then under any spelling, even a trade account's. `remind` warns as soon as it has read the
      log, even if it then stops.
    - `results` names each campaign, oldest first, in which someone who was held out has a
      `reminded` row that's dated after it, and before its last counted day. Each person counts
      once, under any spelling.
    - If there's a fit of at least 20 customers, `check`, `score` and `remind` name the spelling
      that has more than half of its spending. Any line break, control character or direction mark
      in the name is escaped.

## Other rules that a user would notice
- An order for 0.00 counts as a purchase.
- A chance of under 1e-16 may be taken as 0.
- Spaces around a cell, and the case of a column's name, are ignored, except in the log's header.
- Where spellings are one person, as README.md describes, these are the fine points:
  - Turkish's I, ı, İ and i are one letter, so no dot above an i counts.
  - The invisible characters are Unicode's default ignorable code points. Names that have nothing
    else are accepted, and are all one person. One between a Greek iota subscript and an accent
    counts for nothing too, so `ᾳ`, U+200B, U+0301 is `ᾴ`.
  - Each of Unicode's space separators is an ordinary space. Spaces at the ends are ignored, even
    behind an invisible character, but `Ann Lee` and `AnnLee` are two people.
- A count in any warning has commas. Besides those of rule 14, there's a warning:
  - if there are orders after `--as-of`, which are left out.
  - if the newest order through `--as-of` is over a week before it.
  - after those two, of how many spellings are trade accounts, even if the rest can't be fitted.
  - if the contact file names people who have no orders under any spelling.
- The summary's "drifted and worth a reminder" counts every spelling that qualifies, including those
  held out, or left off for an opt-out, a recent contact, their tries or a later purchase.
- A customer may have many rows in the contact file, and one opt-out stands whatever the others say.
  Someone with no row may be contacted. `opted_out` may also be true, false, 1 or 0, in any case,
  but not blank.
- A contact or a logged row that's dated after `--as-of` is too recent a contact. `results` leaves
  such a row out, though it has to be sound.
- `score` lists customers by the bytes of their names, and that order breaks a tie on the list.
- `check` needs at least one held-back day, and leaves out and counts those who first bought after
  the cutoff. If the rest are all trade accounts by `--as-of`, it prints any fit with totals of 0,
  and `n/a` for both errors. A poor forecast doesn't change its exit code or stop `remind`.
- `check` adds up its forecasts as floats, in no set order. So the last cent of a total in the
  billions can differ between two files that have the same orders.
- An option that's given twice is refused, so there's just one contact file.
- `--out` saves all of a result or none of it, and never replaces an input.
- The log may have a byte-order mark, CR LF, quotes and blank lines, and one with nothing but blank
  lines is new. A group is in lower case. `--record` adds rows that end in LF.
- A campaign with nobody in it adds no row, so its date stays free, but `--record` refuses a late
  `--as-of` even for that. With no order by `--as-of` there's no fit, so it exits with 1.
- If the log changes while `--record` is at work, as when two run at once, it exits with 3, and
  neither records nor lists anybody.
- `results` adds up the costs that the log gives, even one in a `held_out` row. It accepts any
  `--cutoff`, and ignores it.
