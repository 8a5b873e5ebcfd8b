# Reviews

## 2027-01-09, second review, of 6d54d5c

**One bug found.**

### Bug: the fit isn't the most likely one in a shop of loyal regulars and one-time buyers

**Input.** Of this shop's 50,000 customers, one in five buys once and leaves. The rest never leave,
and buy about monthly, each at a rate of their own. Save what this Python prints as orders.csv, and
make a contacts.csv with just its header.

    import datetime, random
    g = random.Random(1)
    print("customer,date,amount")
    for c in range(50_000):
        t, rate, stays = g.random() * 365, g.gammavariate(0.5, 1 / 15), g.random() >= 0.2
        while t < 455:
            print(f"c{c},{datetime.date(2026, 1, 1) + datetime.timedelta(int(t) - 90)},40.00")
            t += g.expovariate(rate) if stays else 455

Then, with `dates="--cutoff 2026-10-02 --as-of 2026-12-31"`:

    drift check orders.csv $dates
    drift score orders.csv $dates
    drift remind orders.csv $dates --contacts contacts.csv --budget 1000.00 --cost 0.85

**The right answer.** README.md says that the model is fitted by maximum likelihood, with a weak
prior. The second column below is more likely by 279, and the prior takes back only 7 of that. The
published formula, worked out separately in Python, agrees on both.

| | The program | A better fit |
|-|-|-|
| r, alpha | 0.3309, 12.9252 | 0.5707, 17.1907 |
| a, b | 0.0061, 286.1074 | 0.0007, 0.0023 |
| Log-likelihood | -925625.05 | -925346.38 |
| Chance for c10, who bought just once, on 2026-03-19 | 0.9999 | 0.3966 |
| Drifted and worth a reminder | 1 | 17,148 |
| Listed | 1 | 1,176 |

**What the program did.** It exits with 0 and no warning, and lists one person, who hasn't left. All
19,719 who bought once get a chance of 0.9999 or more, though 9,957 of them have left. `check` looks
healthy, with a forecast within 1% of what happened. With `--cutoff 2026-06-30`, the same file gets
a full list, and with `--cutoff 2026-12-31`, an empty one.

Of seeds 1 to 10, eight miss by over 200. Smaller misses were seen in shops of 300 to 5,000
customers, with 5% to 30% of one-time buyers, and where regulars leave after one purchase in 1,000.

### What was tried

- The fit, against a separate optimizer, on 15,000 shops of mixed kinds of customer, and then on
  1,000 like the one above. Ten of the 15,000 had a better fit, and none failed to settle.
- 60,000 names with accents, ligatures, line ends and quotes, opted out under other cases, normal
  forms and invisible characters, and also recorded and read back. Every one was matched.
- Headers with lone CRs or stray quotes, and options that are repeated or misspelled.
- `--record` with signals at random times, stopping and resuming, a closed standard error, other
  names for standard output, and a non-blocking pipe. No list went out unrecorded or cut short.
- A 5.2 GB order file, from disk and from a pipe, and a run without AVX-512. The answers agreed.
- 33 campaigns whose reminders had no effect. None seemed to pay by more than its margin, and four
  seemed to lose by more.

### For the owner to decide

These are besides the seven in the first review, and use the same files and options unless they say
otherwise. The worst is first.

1. **A mistyped `--as-of` is recorded for good.** With `--as-of 2027-10-31 --record`, 98 of the 100
   customers qualify, and 23 are listed and logged, after just the warning of an old export. Every
   `--record` with a true date is then refused, until the log is edited by hand.
2. **`results` says that nobody came back if the log's names match no orders.** Log README.md's
   October campaign, and then export C0068 as 68, and so on. Every count and sum of orders is 0, as
   is the margin, and there's no warning.
3. **A control group can be reminded while it's still being measured.** Record README.md's campaign
   on 2026-10-31, and again on 2026-11-30. Two of October's seven held out are reminded in November,
   and `results --days 60` still counts them as October's control, without saying so.
4. **One wild amount changes everyone's figures, with no warning.** Add the order
   `C0022,2025-01-09,5012345678900`, a barcode in the wrong column. C0068 goes from first to off the
   list, and everyone on it has billions at risk.
5. **`check --as-of 9999-12-31`, meant as "all of the file", seems to hang.** It was stopped after
   100 seconds on the sample's 100 customers. README.md only says that many years take longer.

## 2027-01-09, of b3cc164

**No bug found.**

### What was tried

- 1,200 random shops, through all four commands, against a separate version of the rules in Python:
  histories, `check`'s actual totals, who is listed or held out, what's recorded, and `results` to
  the cent. They had second spellings, quoted and very long names, unsorted rows, ties, huge
  amounts, budgets and costs of 0, and averages at exactly `--trade-over` or a part of a cent over.
  Taking out the orders after the cutoff never changed the fit.
- The sample's chances and expected purchases, against the model's closed formulas.
- 15 kinds of shop that the model doesn't expect, with 30 to 200,000 customers, such as
  subscriptions, daily buyers, one repeat buyer and a shared guest account. Every fit settled.
- 9,000 runs with a damaged or cut order file, contact file or log. None panicked or hung.
- `--record` with six runs at once, a linked log, a log that's a pipe or only a byte-order mark, and
  output that's closed, full or unwritable. The largest values of the options.
- 22 million orders: reversed, piped, on one core, and cut, replaced or rewritten while being read.
  Then five campaigns on them, to a log of 1.25 million rows. No run took over 3 seconds.

### For the owner to decide

These follow README.md and NOTES.md, but could hurt a user. The worst is first. The examples use
the files in sample/, with `--cutoff 2026-06-30 --as-of 2026-12-31`, and for `remind`,
`--budget 10.00 --cost 0.85`.

1. **A contact file that has lost whole rows gives no warning.** With just its header left, C0009,
   C0029, C0044 and C0049 are listed, though all four opted out. Should the summary say how many
   opt-outs were read?
2. **A mistyped opt-out protects nobody** (settled earlier). With `C068,yes,` for C0068, she's first
   on the list. The warning has a count and no name, so it's easily missed in a shop whose contact
   file always has people with no orders.
3. **The fit's trade accounts aren't the ticket's, and nothing printed says so** (the first open
   question in NOTES.md). With `--trade-over 60`, `check` fits 88 customers with a mean purchase of
   26.11. On a file without the five trade accounts' orders, it's 89 and 26.74. The refusal can
   mislead too. Give `score --trade-over 100` just these orders:

       ann,2026-01-05,150.00
       ann,2026-02-05,60.00
       ann,2026-12-28,20.00

   Her average is 76.67, so there's no trade account, and no warning of one. But it exits with 1,
   saying "nobody had bought on two different days by the cutoff", which she had.
4. **Rows that are exported twice double the spending, and can make trade accounts.** With each
   order twice, `--trade-over 60` leaves out 43 customers, and not 5. Nothing warns of the repeats.
5. **A trade account can be reminded under another spelling,** as the ticket allows. Add three
   orders of 5000.00 from `ACME`, on the first of January, February and March 2026, and four of
   50.00 from `Acme`, weekly from March 1. With `--trade-over 100`, `Acme` is listed.
6. **A wrong date that's still a date can keep someone off the list, with no warning.** One more
   order of 20.00 on 1970-01-01 takes C0068's chance from 0.0000 to 0.9308. A contact dated
   2062-01-01 keeps her off every list until then.
7. **A name such as `=1+1` is listed as it is,** and a spreadsheet would run it (settled earlier).
