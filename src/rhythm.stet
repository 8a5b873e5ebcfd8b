// The model of buying and dropping out, which is the MBG/NBD of Batislam, Denizel and Filiztekin
// (2007). While they're active, each customer buys at random at a daily rate of their own. After
// each purchase, including the first, they drop out for good with a chance of their own.
import time { DayNumber }
import ./ledger { History }

// The rates have a gamma distribution with shape `r` and mean `r / alpha`, and the chances of
// dropping out have a beta distribution with mean `a / (a + b)`.
pub data Rhythm { r: Parameter, alpha: Parameter, a: Parameter, b: Parameter }

pub const max_parameter = 1e6
pub type Parameter = F64 where 1e-6 <= it <= max_parameter

pub const max_days = 3_652_424  // From the first day of the year 0 to the last of 9999.
pub type Days = Int where 0 <= it <= max_days

// All that the model knows of a customer. `span` is the days from their first purchase to their
// latest, and `silence` is the days since then.
pub data Pattern { repeats: Days, span: Days, silence: Days }

pub fn Pattern.of(history: History, today: DayNumber) -> Pattern {
  Pattern {
    repeats: history.purchases - 1,
    span: history.latest - history.first,
    silence: today - history.latest,
  }
}

// The loops over customers work on rows, with one customer in each lane.
pub const lanes = 8
pub type Row = [F64; lanes]
pub const zeros: Row = [0.0; lanes]
