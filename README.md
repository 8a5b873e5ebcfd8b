# drift

drift is a command that finds the customers who have drifted away from a shop, and lists those who
are most worth a reminder, within a budget. It judges each customer by their own buying rhythm,
since three quiet months mean little for a yearly shopper and a lot for a weekly one.

It's proved that a list stays within its budget, and leaves off everyone who opted out or was
contacted too recently. Reading the files and the options, matching the names in them and the
model's formulas are only tested, and drift hasn't been tried on a real shop's orders.
[The last section](#whats-proved-and-whats-tested) says just where the proofs stop.

## A first list

From the top of this folder, build the program, and ask whom the sample shop should remind if it can
pay for three reminders at 0.85 each:

    stet build -o tmp/drift
    tmp/drift remind sample/orders.csv --cutoff 2026-06-30 --as-of 2026-12-31 \
      --contacts sample/contacts.csv --budget 2.55 --cost 0.85

drift learns how the shop's customers behave from the orders through `--cutoff`, which is called
fitting the model. It then judges each customer at the end of `--as-of`, the last day that the order
file covers, by all that they've bought by then. It prints a summary, and then the list as CSV:

    customers: 100, drifted and worth a reminder: 49, listed: 3, cost: 2.55 of 2.55
    customer,purchases,first,latest,usual_gap_days,chance_active,expected_purchases,expected_spending,spending_at_risk
    C0068,13,2025-06-15,2025-12-10,16.6,0.0000,0.000,0.01,302.96
    C0035,8,2026-01-05,2026-05-04,19.4,0.0058,0.019,0.60,102.24
    C0013,4,2025-12-24,2026-01-31,18.7,0.0073,0.013,0.72,98.21

The first row says this of customer C0068:

- She made 13 purchases, from 2025-06-15 to 2025-12-10. A purchase is a day on which she ordered,
  with that day's amounts added up.
- Her usual gap between purchases is estimated at 16.6 days. She has been silent for over a year, so
  her chance of still being active rounds to 0.
- Over the next 180 days, she's expected to make almost no purchases, and to spend 0.01.
- If she were known to be active, she'd be expected to spend 302.96 more. That's her spending at
  risk, and the list starts with those who have the most.

To save the list, add `--out tmp/list.csv`. The summary and any warnings go to standard error, so
they never end up in it.

## The files

Each file is CSV in UTF-8, with a header, and its rows may be in any order. In the first two, the
columns may be in any order too, and other columns are ignored. Dates are written as 2026-03-31.

| File | Columns |
|-|-|
| orders | `customer`, `date`, `amount` (whole cents and not negative, as in 12.50) |
| contacts | `customer`, `opted_out` (yes or no), `last_contacted` (a date, or blank) |
| log | exactly `customer,date,group,cost`, where a group is `reminded` or `held_out` |

A person can be in the log only once on each date. Only `--record` changes it. The contact file is
only read, so add to it whoever you remind without recording them.

Two spellings of a name are one person to `remind` and `results` if they differ only in case, in
invisible characters, in the kind of a space or in spaces at the ends. Since case matters in some
shops' ids, each spelling still keeps its own history, is judged by its own figures, and is written
as it was read.

## The commands

    tmp/drift check sample/orders.csv --cutoff 2026-06-30 --as-of 2026-12-31
    tmp/drift score sample/orders.csv --cutoff 2026-06-30 --as-of 2026-12-31

- **check** prints the fit, and sets its forecast beside what happened after the cutoff, by month
  and by chance of being active. Read it before you trust a list.
- **score** writes a row like those above for every customer. It forecasts over the next `--horizon`
  days, which are 180 by default.
- **remind** writes the rows of those who should get a reminder, as far as the budget goes. Every
  reminder costs the same. A customer qualifies if their chance is below `--active-below` (0.5 by
  default), they've been silent for longer than their usual gap, and more is at risk over the
  `--horizon` than a reminder costs. Anyone who opted out, or was contacted fewer than `--rest` days
  (30 by default) before `--as-of`, is left off. So is a customer who has bought since, through
  `--as-of`, under another spelling.
- **results** shows whether the campaigns in a log paid, as the next section describes. It fits
  nothing, so it needs no `--cutoff`.

`tmp/drift remind --help` lists that command's options, and so on for the others.

A command exits with 1 for a bad row or header, or orders that can't be fitted, 2 for a wrong option
or a file that can't be read, and 3 if the output or the log couldn't be written. A closed pipe ends
it quietly, with 141, unless a campaign has just been recorded.

## A month of reminders

A campaign is the people who are listed on one date, together with any who are held out. Those get
no reminder, so that there's a control group to compare with. The log keeps each campaign.

Start a log, once. An empty file will do, and a missing one is refused, so a typo can't start
another.

    touch tmp/log.csv

At the end of the month, make the list and record it. Leave out `--record` for a trial.

    tmp/drift remind sample/orders.csv --cutoff 2026-10-31 --as-of 2026-10-31 \
      --contacts sample/contacts.csv --budget 20.00 --cost 0.85 \
      --log tmp/log.csv --hold-out 4 --record --out tmp/list.csv

That lists 23 people and holds out 7. Send the reminders in tmp/list.csv, and nothing to the rest.

- `--log` counts every logged row as a contact for `--rest`, even of someone who was held out.
- `--tries N` leaves off anyone with N or more logged reminders on or after the day of their latest
  purchase. N is 2 by default, and buying again starts the count afresh.
- `--hold-out N` keeps a control group. Going down the ranking of those who could be listed, every
  Nth person is held out at no cost, until the budget can't pay for another reminder.
- `--record` adds both groups to the log, in ranking order and dated `--as-of`, which has to be
  later than any date that's there. The log is saved whole or not at all, before any of the list is
  written. If the list then can't be, the error says that the campaign is recorded, and the log's
  `reminded` rows for that date are whom to remind.

`--record` is refused, with exit code 2, if the newest order through `--as-of` is more than 31 days
before it, as after a mistyped year. To take a campaign that you haven't sent out of the log, keep a
copy of the file, and delete every row with that date in a text editor, both `reminded` and
`held_out`. Leave the header, and throw the list away. The date is then free again.

A month later, with newer orders, see what happened:

    tmp/drift results sample/orders.csv --log tmp/log.csv --as-of 2026-11-30

After a warning that it left out the sample's later orders, it prints this:

    date,days,reminded,came_back,spending,held_out,held_came_back,held_spending,cost,extra_spending,margin
    2026-10-31,30,23,1,27.92,7,0,0.00,19.55,27.92,99.19

There's a row for each logged date through `--as-of`. It counts the orders after that date, for
`--days` days (30 by default) or through `--as-of` if that's sooner, so one order may count for two
campaigns. Each group has its size, how many ordered and what they spent.

- `extra_spending` is spending − held_spending × reminded ÷ held_out. Set it beside `cost`, but mind
  that it's sales and not profit.
- `margin` is how far chance alone might move that: 1.96 × reminded × s × √(1/reminded +
  1/held_out), where s is the sample standard deviation of each person's spending, over both groups.

Both are rounded to the cent, and are blank if a group is empty. Here the margin is far larger than
the extra spending, so this small campaign shows nothing either way. Then run `remind` again, with
the new dates and the same log.

**A control group has to go unreminded while it's counted.** `results` warns of each campaign in
which someone who was held out has a logged reminder after its date, and before its last counted
day. The figures still count them as held out, so the reminders may seem to do less than they did:

    drift: warning: the control group of 2026-10-31 had 2 of its 7 reminded within the days counted

To keep it clean, give every later `remind` the log, and a `--rest` that's at least the `--days` you
mean to count. The defaults of 30 and 30 do that, and `--days 60` needs `--rest 60`. Once it has
happened, lower `--days` until the warning goes.

## Trade accounts

A few businesses among the customers can swamp the figures, and need no reminder. To leave them out,
give `check`, `score` or `remind` the option `--trade-over AMOUNT`:

    tmp/drift remind sample/orders.csv --cutoff 2026-06-30 --as-of 2026-12-31 \
      --contacts sample/contacts.csv --budget 10.00 --cost 0.85 \
      --trade-over 60.00 --out tmp/list.csv

It saves the list, and says:

    drift: warning: left out 5 trade accounts
    customers: 95, drifted and worth a reminder: 45, listed: 11, cost: 9.35 of 10.00

A trade account is a customer whose average purchase is more than AMOUNT. That's their spending
divided by their purchases, through `--as-of`. Nothing is rounded, and each spelling is judged by
its own history. AMOUNT is written as `--cost` is, and may be 0. `results` doesn't take the option.

Trade accounts get no row, take no place in a campaign, aren't recorded, and aren't counted by
`check` or in the list's summary. It's as though their orders weren't in the file, except that:

- **The fit judges each average through `--cutoff`,** since later orders must never influence it. So
  someone who only goes over AMOUNT afterwards is still in the fit, and someone who comes back under
  it is still left out of the fit. The first five lines of `check` describe that fit.
- **A trade account's purchase still counts as buying since.** It keeps the person's earlier
  spellings off the list.
- The warning of over half of the spending goes by those in the fit. The other warnings, and the
  newest order for `--record`, go by the whole file. A trade account's bad row still stops the run.

## Limits

**Some mistakes in the files and the dates go unnoticed, or only get a warning.**

- Nothing warns of a contact file that has lost whole rows, so those who opted out in them can be
  listed.
- Nothing warns of orders that were exported twice. They double the spending, and can turn ordinary
  customers into trade accounts.
- Nothing warns of a wrong date that's still a date. An order dated 1970 can make someone who has
  left look active, and a contact dated 2062 keeps them off every list until then.
- `--record` catches an `--as-of` that's over 31 days after the newest order, but not a smaller
  slip, such as a date that's a few weeks late, or any that's too early.
- An opt-out that matches nobody, as with a typo, gives a warning with a count, and doesn't stop the
  list. It protects nobody until it's corrected.
- A logged person with no orders through `--as-of`, as when a new export calls C0068 just 68, gives
  a warning with a count from `remind` and `results`. Until the names match, the log doesn't keep
  her off a list, and she never seems to come back.
- One wild amount, such as a barcode in the wrong column, moves everyone's expected spending, and so
  the list. `check`, `score` and `remind` name a customer who has over half of the spending in a fit
  of at least 20. Each spelling is judged alone. A smaller slip isn't caught, and nor is one that's
  dated after `--cutoff`, though that can still put its customer at the top of the list.
- A negative amount is refused, so net refunds off first.

**The model and its fit are estimates.**

- The model knows nothing of seasons or price changes, or of whether a reminder works.
- Longer silence never raises a chance under one fit, but a new cutoff may move anyone's chance, up
  or down.
- There's no fit unless somebody had bought on two different days by the cutoff. With
  `--trade-over`, the error "nobody had bought on two different days" means nobody in the fit, which
  leaves out those who were over the limit at the cutoff.
- The search isn't sure to find the best fit, and there's no warning if it doesn't. All that's known
  comes from made-up shops:
  - The tests compare it with searches from 32 other points, in 88 shops, and none does better.
  - In a trial on 20,000 more, of 10 to 300,000 customers and of mixed kinds, it matched the best of
    110 searches every time. Only 500 of those had over 30,000 customers.
  - A copy of the search did miss in 16 of the 208,000 shops that were used to choose the third
    start. Twelve of the misses were under 11 in log-likelihood, counting the prior, and the worst
    was 87.

**`results` can misjudge a campaign.**

- The control group is chosen by rank, not at random. Each person who's held out ranks just below
  some who were reminded, and the top one is always reminded. So the reminded tend to have a little
  more at risk, which can flatter the reminders, most of all in a short list. The margin doesn't
  allow for that.
- A reminder that wasn't recorded isn't noticed, even if it went to someone in a control group.

**Take care with a far-off date, and with spreadsheets.**

- `check --as-of 9999-12-31` seems to hang, since it forecasts every month up to that date. On the
  sample, it hadn't finished after 40 seconds. Give the last day that the order file covers.
- The output is for a mailing program. Names aren't escaped for a spreadsheet, which would run one
  that starts with `=` as a formula.

## The model

drift uses the MBG/NBD model. Each customer buys at random at a rate of their own, and may drop out
for good after any purchase. It's fitted by maximum likelihood, with a weak prior that steadies
small shops. A customer's next basket is taken to be the average of their own and one typical one.

The likelihood often has several peaks, since those who bought once may be slow or may have left. So
the fit is the best of three searches. They start from a shop where few leave, one where most do,
and one where some leave at once and the rest stay for good, as in sample/regulars.csv.

## Speed

Reading the files, the likelihood and the forecasts are vector loops that run on all cores. The
order file is read a piece at a time, and only each customer's running history is kept. On four
cores, each command takes about 0.4 seconds and 120 MB for 22 million orders (1.3 GB, already
in the system's cache) from 1.5 million customers.

Some inputs take longer, or more memory:

- If some customer's orders aren't in date order, the file is read a second time and sorted, which
  takes about 16 more bytes for each order.
- A pipe, or a file that changes while it's being read, is read whole into memory.
- After a stray quote, the rest of the file may be read into memory before the row is refused.
- If none of that shop's names is ASCII, `remind` takes nearly twice as long.
- With a million reminders on the list, `remind` takes about twice as long, and 290 MB.
- Forecasts of many years are slow. On that shop, `check` takes 12 seconds to hold back 37 of them.
- If there are trade accounts, `check` reads the file again without them, which takes two or three
  times as long in all, and about twice the memory.
- A log is read whole. With a million rows, `remind` and `results` take 2 to 4 seconds, and up to
  500 MB. If none of that shop's names is ASCII, `results` takes about 12.

`slow/compare.py FOLDER PROGRAM...` makes up a shop of that size, times builds on it, and checks
that they print the same. `src/main.counts` tells the compiler which branches are usual, and saves
about 5%. After rewriting the busiest code, take it again with `stet build --profile`, on a script
that runs all three commands, and reads some quoted and unsorted files too.

## What's proved and what's tested

The proofs are about runs that finish. They start from the rows that have been read, and end at the
fit, the forecasts and the campaign, which is those who are listed or held out. So every rule below
relies on four things that are only tested: reading the files and the command line, telling which
spellings are one person, the formulas (including the one for who qualifies), and writing the answer
as text.

**Proved of the fit and the forecasts:**

- The orders are divided at the dates that were given. Each customer's history, at the cutoff and at
  `--as-of`, comes from all of that spelling's orders by then, and no others (src/ledger.stet).
- Orders after the cutoff never influence the fit. With the same `--trade-over`, two files whose
  orders agree through the cutoff get exactly the same fit, or the same refusal, however their rows
  are ordered (src/model.stet).
- The fit leaves out just those whose average purchase through the cutoff is over `--trade-over`.
- Outside the fit, the trade accounts are just those whose average through `--as-of` is over it
  (src/trade.stet). That `score` and `check` then leave them out is only tested.
- Each command gives its forecasts the model that was fitted at the cutoff, and no other.
- Under one fit, longer silence never raises a customer's chance of being active, even by a rounding
  error in the arithmetic (src/forecast.stet).
- Under one fit, nobody's forecast depends on who else is scored with them.

**Proved of a campaign** (`plan` in src/drift.stet):

- The list costs no more than the budget, to the cent.
- Everyone in the campaign qualifies, and no person is in it twice.
- Nobody in it has opted out, was contacted too recently or has used up their tries, by any row of
  the contact file or the log, under any spelling.
- Nobody in it has bought later, through `--as-of`, under another spelling.
- No spelling in it is a trade account, though another spelling of the same person may be one.
- Those with the most at risk come first, and just every Nth is held out. That nobody more is held
  out once the money has run out is only tested.
- Anyone else who qualifies is left out only by one of those rules, or because the money ran out on
  people with at least as much at risk.
- `remind` doesn't keep looking further down the ranking for ever.

**Proved of what `remind` does with it** (src/commands.stet, src/files/recording.stet and
src/main.stet):

- It writes one list, which is that of the campaign for the contact file, the log and the options
  that it was given.
- With `--record`, the log is saved before any of the list is written, and keeps every byte that it
  had.
- Just the campaign's people are sent to the log, each with their group, and a date later than any
  that's there. Turning them into rows is only tested.
- No campaign is recorded more than 31 days after the newest order through its date. That none is
  recorded when there's no such order is only tested.
- Nothing is recorded without `--record`. That `--out` never replaces the log is only tested.

The longer proofs are in src/proofs/, and src/accounts.stet says what a history has to be.

**Checked as the program runs,** which stops if one fails. The proofs rely on these:

- Each new name is filed where it will be looked for, in tables that were all set up alike.
- Nothing is fitted after the histories at the cutoff have been freed.
- An index, a sum or a range is checked wherever the compiler can't prove it safe.

**Only tested:**

- Each row of the orders and the contacts counts once, with what its cells say, and a bad row stops
  the run. The reader is compared with a plain one, with the file cut anywhere, and a large shop
  gets the same answers on one core or many.
- The log's rows are what its file says, and a wrong header, a bad row or a person logged twice
  stops the run.
- The command line is read correctly.
- The right spellings are taken for one person. For each character, it's tested that a change of
  case, an invisible character or another kind of space doesn't make someone another person.
- The formulas are the right ones. The vector loops agree with the published formulas, and the fit
  recovers a simulated shop's parameters and forecasts its held-back months. It hasn't been tried on
  a real shop's orders.
- The fit is the best one, as far as [Limits](#limits) says that's known.
- The answers are written correctly. That covers each customer's row and its rounded figures, the
  rows that are added to the log, the order of `score`, and how a tie on the list is broken.
- The log is saved whole or not at all, through kills, power cuts and a failing disk, and two runs
  at once lose no row.
- `score`'s rows, `check`'s held-back figures and the summary leave out just the trade accounts. On
  a large shop, each command is compared with a run on a file that lacks their orders.
- The figures of `results` agree with plain versions, also on a million logged rows.
- The figures of `check`, the warnings and the list's summary are right. The warnings about the log,
  control groups and over half of the spending are compared with plain versions, on generated
  inputs.

To run the proofs, use `stet prove --thorough`, and for the tests, `stet test --thorough --scripts`.
AGENTS.md says how the code and the tests are laid out, and NOTES.md has the finer rules.
