// Writes a command's result, to `--out` or else to standard output, and its warnings.
import cli
import cores
import io
import parallel
import ../coverage { Coverage }
import ../failure { Failure }
import ../scores
import ../warnings

pub fn warn(warning: Text?) {
  if warning is some(message) { io.print_error("drift: warning: {message}") }
}

pub fn warn_about_orders(coverage: Coverage) {
  warn(warnings.about_later_orders(coverage))
  warn(warnings.about_newest_order(coverage))
}

pub fn refuse_to_replace(source: cli.File, out: cli.File) {
  is_same = io.is_same_file(source.path(), out.path()) catch e { fail Failure.unreadable("{e}") }
  if is_same {
    fail Failure.wrong_option("--out would replace {source.text()}, which is an input")
  }
}

pub fn write(out: cli.File?, fill: fn(fn([u8]) fails io.Error) fails io.Error) {
  io.save_or_print(out?.path(), fill) catch e { fail Failure.write_failed("{e}") }
}

// What happens if the reader of standard output goes away, as `head` does.
pub type ClosedPipe = ends_quietly | is_a_failure

// Writes the header and the pages of customers' rows, which are made on all cores. A printed page
// is written by whichever core is free. Only this one can add to a save, so there the making and
// the writing take turns.
pub fn write_pages(
  out: cli.File?,
  closed_pipe: ClosedPipe,
  page_count: Size,
  make_page: pure fn(Size) -> List<u8>,
) {
  numbers = List.filled_by(page_count, number => Size(number))
  if is_standard_output(out) {
    print(scores.header, closed_pipe)
    _ = cores.fold(numbers, :in_order, (), make_page, (_, take page) => print(page, closed_pipe))
  } else {
    write(out, add => {
      add(scores.header)
      for wave in numbers.chunks(4 * cores.count()) {
        for page in parallel.map(wave, make_page) { add(page) }
      }
    })
  }
}

// These are the two names for which `io.save_or_print` would print, and so would end the program
// quietly if the pipe was closed.
fn is_standard_output(out: cli.File?) -> Bool {
  file = out else return true
  file.text() is "/dev/stdout" | "/dev/fd/1"
}

fn print(bytes: [u8], closed_pipe: ClosedPipe) {
  {
    match closed_pipe {
      :ends_quietly => io.with_stdout(add => add(bytes))
      :is_a_failure => io.write_stdout(bytes)
    }
  } catch e {
    fail Failure.write_failed("{e}")
  }
}
