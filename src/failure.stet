// Why a command stopped. Each case holds the message for the user.
pub type Failure =
  | bad_data(Text)      // A row or a header is wrong, or the orders can't be fitted.
  | unreadable(Text)    // A file can't be read.
  | wrong_option(Text)  // A date or a path is well formed, but doesn't suit the files.
  | write_failed(Text)  // The result or the log can't be written.
