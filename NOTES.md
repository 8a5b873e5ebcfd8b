# Notes

## Open questions about the spec
None.

## Rules that must always hold
1. Orders after the cutoff never influence the fit, or who is in it. So the fit judges each average
   for `--trade-over` through the cutoff, and so does the test of whether there's anything to fit.
2. Longer silence never raises a customer's chance of being active, under one fit.
3. The contact list never costs more than the budget, to the cent.
4. Nobody who opted out or was contacted too recently is listed or held out, whatever invisible
   characters their name has in any file. Every row of the log is a contact.
5. Nobody is in a campaign twice, whether listed or held out.
6. Nobody is listed or held out under one spelling who has bought later, through `--as-of`, under
   another, even one that's a trade account.
7. Nobody who has used up their tries is listed or held out.
8. With `--trade-over`, no trade account is scored, listed or held out, and nobody is taken for one
   who isn't.
9. Anyone else who qualifies is listed or held out while the budget can pay for another reminder,
   unless they're already in the campaign under another spelling.
10. With `--record`, no list goes out unrecorded. The log gains exactly those listed and held out,
    and loses nothing. Nothing else changes the log.
11. A row that can't be read stops the run. It's never skipped or guessed at.
12. Counting the prior, no fit is worse than the better of the searches from the two `starts` in
    src/model.stet.
13. No campaign is recorded more than 31 days after the newest order through its date.
14. Each of these warnings is given exactly when its rule says, and changes no figure, list or exit
    code:
    - `remind` and `results` count each person who has a logged row through `--as-of`, and no order
      by then under any spelling. A trade account's orders count.
    - `results` names each campaign, oldest first, in which someone who was held out has a
      `reminded` row that's dated after it, and before its last counted day. Each person counts
      once, under any spelling.
    - `check`, `score` and `remind` name the spelling that has more than half of the spending in a
      fit of at least 20 customers.

## Other rules that a user would notice
- A purchase is a day on which the customer ordered. That day's amounts are added up, and an order
  for 0.00 counts.
- Orders on the cutoff day are in the fit. Orders after `--as-of` are left out, with a warning.
- Someone who only goes over `--trade-over` after the cutoff is in the fit, and nowhere else.
  Someone who is over it at the cutoff, but not by `--as-of`, is everywhere but in the fit.
- A chance of under 1e-16 may be taken as 0.
- There's no fit unless somebody bought on two different days by the cutoff.
- Spaces around a cell, and the case of a column's name, are ignored, except in the log's header.
- Some spellings are one person for opt-outs, earlier contacts, later purchases, "nobody twice", the
  log, `results` and the warning of customers with no orders:
  - Case doesn't count. Turkish's I, ı, İ and i are one letter, so no dot above an i counts.
  - Invisible characters (Unicode's default ignorable code points) count for nothing. Names that
    have nothing else are accepted, and are all one person. One between a Greek iota subscript and
    an accent counts for nothing too, so `ᾳ`, U+200B, U+0301 is `ᾴ`.
  - Each of Unicode's space separators is an ordinary space. Spaces at the ends are ignored, even
    behind an invisible character, but `Ann Lee` and `AnnLee` are two people.
- Spellings' histories are never merged, since case matters in some shops' ids. The one that bought
  last is judged by its own figures, and bars the others whether or not it qualifies. If several
  share that day, none bars another.
- The summary's "drifted and worth a reminder" counts every spelling that qualifies, including those
  held out, or left off for an opt-out, a recent contact, their tries or a later purchase. A trade
  account doesn't qualify.
- The warning of trade accounts counts spellings, by their averages through `--as-of`. It follows
  the warnings about the orders' dates, and is given even if the rest can't be fitted.
- The warning of over half of the spending is only given if there's a fit. It escapes any line
  break, control character or direction mark in the name.
- `remind` warns of logged people with no orders as soon as it has read the log, even if it then
  stops. A count in any warning has commas.
- An opt-out, a contact or a logged row under a trade account's spelling still counts for the
  person.
- A customer may have many rows in the contact file. One opt-out stands whatever the others say, and
  a contact dated after `--as-of` is too recent. Someone with no row may be contacted.
- `opted_out` may also be true, false, 1 or 0, in any case. A blank one is refused.
- `score` lists customers by the bytes of their names, and that order breaks a tie on the list.
- `check` leaves out, and counts, those who first bought after the cutoff. It needs at least one
  held-back day, and a poor forecast doesn't change its exit code or stop `remind`.
- If all who had bought by the cutoff are trade accounts by `--as-of`, and there's still a fit,
  `check` prints it, with totals of 0, and `n/a` for both errors.
- `check` adds up its forecasts as floats, in no set order. So the last cent of a total in the
  billions can differ between two files that have the same orders.
- There's a warning if the newest order through `--as-of` is over a week before it, or if the
  contact file names customers who have no orders. Warnings and the list's summary go to standard
  error.
- An option that's given twice is refused, so there's just one contact file.
- `--out` saves all of a result or none of it, and never replaces an input.
- The log may have a byte-order mark, CR LF, quotes and blank lines, and its rows may be in any
  order. One with nothing but blank lines is new. A group is in lower case.
- A logged row that's dated after `--as-of` is too recent a contact, and `results` leaves it out.
  It still has to be sound.
- A trade account's order can be the newest one for `--record`, which refuses a late `--as-of` even
  if the campaign would have nobody in it. With no order by then there's no fit, so it exits with 1.
- `--record` keeps the log's bytes as they are, and adds rows that end in LF. A campaign with nobody
  in it adds no row, so its date stays free.
- If the log changes while `--record` is at work, as when two run at once, it exits with 3, and
  neither records nor lists anybody.
- Once a campaign is recorded, a closed pipe is an error like any other failure to write the list.
- `results` adds up the costs that the log gives, even one in a `held_out` row. It doesn't compare
  `--cutoff` with `--as-of`.
