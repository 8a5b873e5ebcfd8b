// Reads the order file, the contact file and the log.
import cli
import io
import time { DayNumber }
import ../campaign_log { Log }
import ../contacts { Contacts }
import ../coverage { Coverage }
import ../failure { Failure }
import ../input { InvalidRow, Money }
import ../ledger { Dates, Ledger }
import ../orders
import ../pieces { Source, Unreadable }
import ../responses { Responses, Window }
import ../trade
import ./output { warn_about_orders }

// What `check`, `score` and `remind` know of the order file.
pub data Shop {
  ledger: Ledger,  // It has everyone's orders, even the trade accounts'.
  trade_accounts: Size,
  without_trade: Ledger?,  // It's there only if it was asked for, and there's a trade account.
}

// A ledger adds up each day's sales before it's known who is a trade account. So it takes a second
// pass to get those sums without them. That's made here, since a pipe can't be opened again.
pub fn read_shop(
  source: cli.File,
  dates: Dates,
  trade_over: Money?,
  also_without_trade: Bool = false,
) -> Shop {
  shop = read_file(source, opened => {
    whole = orders.read_ledger(opened, dates)
    accounts = trade.accounts_in(whole, trade_over)
    without_trade = if also_without_trade and not accounts.is_empty() {
      orders.read_ledger(opened, dates, left_out: Set.of(accounts.map(one => copy whole.name(one))))
    } else {
      none
    }

    Shop { ledger: whole, trade_accounts: accounts.size, without_trade }
  })

  warn_about_orders(Coverage.of(shop.ledger))
  shop
}

// `results` needs no histories, so it reads the order file for just what the logged people spent.
pub fn read_responses(source: cli.File, log: Log, today: DayNumber, window: Window) -> Responses {
  found = read_file(source, opened => responses.read_responses(opened, log, today, window))
  warn_about_orders(found.coverage)
  found
}

pub fn read_contacts(source: cli.File) -> Contacts {
  read_file(source, opened => contacts.read_contacts(opened))
}

pub fn read_log(source: cli.File) -> Log {
  text = io.read_text(source.path()) catch e { fail Failure.unreadable("{e}") }
  campaign_log.parse(text) catch row { fail Failure.bad_data("{source.text()}: {row}") }
}

type Input = on_disk(read io.File, Size) | in_memory([u8])

Input is Source {
  fn size(self) -> Size {
    match self {
      :on_disk(_, size) => size
      :in_memory(bytes) => bytes.size
    }
  }

  fn read(self, at: Size, edit into: [u8]) fails io.Error {
    match self {
      :on_disk(file, _) => if file.read_at(at, edit into) < into.size { fail file.error(:changed) }
      :in_memory(bytes) => into.copy_from(bytes[at..at + into.size])
    }
  }
}

// A large file is read a piece at a time. If it changes meanwhile, it's read again whole.
fn read_file<T: Owned>(
  source: cli.File,
  parse: fn(Input) -> T fails io.Error | InvalidRow | Unreadable,
) -> T {
  path = source.path()
  {
    if is_large_file(path) and stream(io.open(path), parse) is some(parsed) { return parsed }
    parse(:in_memory(io.read_text(path)))
  } catch e {
    fail match e {
      io.Error(error) => Failure.unreadable("{error}")
      InvalidRow(row) => Failure.bad_data("{source.text()}: {row}")
      Unreadable(_) => panic("the text is UTF-8, and doesn't change")
    }
  }
}

// A pipe can't be read out of order, and a small file's size may be made up, as it is in /proc.
fn is_large_file(path: Path) -> Bool {
  found = io.stat(path) catch _ { none }  // Reading it whole will say what's wrong.
  found is some(stat) and stat.kind is :file and stat.size > pieces.default_piece_bytes
}

// Returns none if the file changed meanwhile.
fn stream<T: Owned>(
  file: io.File,
  parse: fn(Input) -> T fails io.Error | InvalidRow | Unreadable,
) -> T? {
  file.fail_if_changed(() => parse(:on_disk(file, file.size()))) catch e {
    match e {
      io.Error(io.Error { reason: :changed, .. }) | Unreadable(:changed) => return none
      Unreadable(:not_utf8) => fail file.error(:not_utf8)
      io.Error(error) => fail error
      InvalidRow(row) => fail row
    }
  }
}
