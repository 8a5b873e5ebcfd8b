# Reviews

## 2027-01-09, of b3cc164

**No bug found.**

### What was tried

- 1,200 random shops, through all four commands, against a separate version of the rules in Python:
  histories, `check`'s actual totals, who is listed or held out, what's recorded, and `results` to
  the cent. They had second spellings, quoted and very long names, unsorted rows, ties, huge
  amounts, budgets and costs of 0, and averages at exactly `--trade-over` or a part of a cent over.
  Taking out the orders after the cutoff never changed the fit.
- The sample's chances and expected purchases, against the model's closed formulas.
- 15 kinds of shop that the model doesn't expect, with 30 to 200,000 customers, such as
  subscriptions, daily buyers, one repeat buyer and a shared guest account. Every fit settled.
- 9,000 runs with a damaged or cut order file, contact file or log. None panicked or hung.
- `--record` with six runs at once, a linked log, a log that's a pipe or only a byte-order mark, and
  output that's closed, full or unwritable. The largest values of the options.
- 22 million orders: reversed, piped, on one core, and cut, replaced or rewritten while being read.
  Then five campaigns on them, to a log of 1.25 million rows. No run took over 3 seconds.

### For the owner to decide

These follow README.md and NOTES.md, but could hurt a user. The worst is first. The examples use
the files in sample/, with `--cutoff 2026-06-30 --as-of 2026-12-31`, and for `remind`,
`--budget 10.00 --cost 0.85`.

1. **A contact file that has lost whole rows gives no warning.** With just its header left, C0009,
   C0029, C0044 and C0049 are listed, though all four opted out. Should the summary say how many
   opt-outs were read?
2. **A mistyped opt-out protects nobody** (settled earlier). With `C068,yes,` for C0068, she's first
   on the list. The warning has a count and no name, so it's easily missed in a shop whose contact
   file always has people with no orders.
3. **The fit's trade accounts aren't the ticket's, and nothing printed says so** (the first open
   question in NOTES.md). With `--trade-over 60`, `check` fits 88 customers with a mean purchase of
   26.11. On a file without the five trade accounts' orders, it's 89 and 26.74. The refusal can
   mislead too. Give `score --trade-over 100` just these orders:

       ann,2026-01-05,150.00
       ann,2026-02-05,60.00
       ann,2026-12-28,20.00

   Her average is 76.67, so there's no trade account, and no warning of one. But it exits with 1,
   saying "nobody had bought on two different days by the cutoff", which she had.
4. **Rows that are exported twice double the spending, and can make trade accounts.** With each
   order twice, `--trade-over 60` leaves out 43 customers, and not 5. Nothing warns of the repeats.
5. **A trade account can be reminded under another spelling,** as the ticket allows. Add three
   orders of 5000.00 from `ACME`, on the first of January, February and March 2026, and four of
   50.00 from `Acme`, weekly from March 1. With `--trade-over 100`, `Acme` is listed.
6. **A wrong date that's still a date can keep someone off the list, with no warning.** One more
   order of 20.00 on 1970-01-01 takes C0068's chance from 0.0000 to 0.9308. A contact dated
   2062-01-01 keeps her off every list until then.
7. **A name such as `=1+1` is listed as it is,** and a spreadsheet would run it (settled earlier).
