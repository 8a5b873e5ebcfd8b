// The command line. The comments on these types are the text of --help.
import cli
import time { Date, DayNumber }
import ./input { Money }
import ./ledger { Dates }
import ./reminders { HoldOut, Policy, Tries, default_tries }
import ./responses { Window }
import ./rhythm { max_days }

// Finds the customers who have drifted away, and chooses who should get a reminder.
pub data Options {
  cutoff: Date?,   // the last day whose orders the model is fitted to (required, except by results)
  as_of: Date,     // the last day that the order file covers
  out: cli.File?,  // save the result here instead of printing it
  command: Command,
}
  where cutoff is not none or command is :results(_, _), "--cutoff is needed",
    (cutoff else as_of) <= as_of or command is :results(_, _), "--cutoff is after --as-of",
    cutoff != as_of or command is not :check(_, _), "check needs --as-of to be after --cutoff"

pub Options is cli.Cli {
  cutoff as "--cutoff DATE", as_of as "--as-of DATE", out as "-o --out FILE", command as "COMMAND"
}

pub fn Options.dates(self) -> Dates {
  cutoff = @cutoff else panic("only results can do without --cutoff")
  Dates { cutoff: cutoff.day_number(), today: @as_of.day_number() }
}

pub type Command =
  | check(orders: cli.File, Check)      // compare the forecast with the months after the cutoff
  | score(orders: cli.File, Score)      // list every customer's chance of being active
  | remind(orders: cli.File, Remind)    // list who should get a reminder
  | results(orders: cli.File, Results)  // compare those who were reminded with those held out

// Returns the files that the command reads.
pub fn Command.inputs(self) -> List<cli.File> {
  match self {
    :check(file, _) | :score(file, _) => [file]
    :remind(file, given) => if given.log is some(log) {
      [file, given.contacts, log]
    } else {
      [file, given.contacts]
    }
    :results(file, given) => [file, given.log]
  }
}

pub data Check {
  trade_over: Money?,  // leave out customers whose average purchase is more than this
}

Check is cli.Cli { trade_over as "--trade-over AMOUNT" }

type Horizon = Int where 1 <= it <= max_days
const default_horizon = 180

pub data Score {
  horizon: Horizon = default_horizon,  // how many days ahead to forecast
  trade_over: Money?,  // leave out customers whose average purchase is more than this
}

Score is cli.Cli {
  horizon as "--horizon DAYS", trade_over as "--trade-over AMOUNT"
}

type Chance = F64 where 0.0 <= it <= 1.0

pub data Remind {
  contacts: cli.File,  // who has opted out, and when each customer was contacted
  budget: Money,  // the most that the reminders may cost in all
  cost: Money,  // what one reminder costs
  rest: Size = 30,  // the fewest days between two contacts
  active_below: Chance = 0.5,  // a customer may have drifted once their chance is below this
  horizon: Horizon = default_horizon,  // how many days of spending are at risk
  log: cli.File?,  // who was reminded or held out in earlier campaigns
  tries: Tries?,  // leave off anyone who has ignored this many logged reminders, or else 2
  hold_out: HoldOut?,  // send nothing to every Nth person, to have a control group
  record: Bool,  // add this campaign to the log
  trade_over: Money?,  // leave out customers whose average purchase is more than this
}
  where tries is none or log is not none, "--tries needs --log",
    hold_out is none or log is not none, "--hold-out needs --log",
    not record or log is not none, "--record needs --log"

Remind is cli.Cli {
  budget as "--budget AMOUNT"
  cost as "--cost AMOUNT"
  rest as "--rest DAYS"
  active_below as "--active-below CHANCE"
  horizon as "--horizon DAYS"
  log as "--log FILE"
  tries as "--tries N"
  hold_out as "--hold-out N"
  trade_over as "--trade-over AMOUNT"
}

pub fn Remind.policy(self, today: DayNumber) -> Policy {
  Policy {
    today,
    active_below: @active_below,
    horizon: @horizon,
    trade_over: @trade_over,
    budget: @budget,
    cost: @cost,
    rest_days: @rest,
    tries: @tries else default_tries,
    hold_out: @hold_out,
  }
}

pub data Results {
  log: cli.File,      // who was reminded or held out in each campaign
  days: Window = 30,  // how many days of orders count for a campaign
}

Results is cli.Cli { log as "--log FILE", days as "--days N" }
