// What the command says on standard error.
import io
import system

// Each case holds the message for the user.
pub type Failure = bad_input(Text) | output_lost(Text)

pub fn warn(message: Str) { Log.line("contact-credit: {system.unquoted_line(message)}") }

pub fn report_error(exit_code: u8, message: Str) -> u8 {
  io.report(exit_code, "contact-credit: {system.unquoted_line(message)}")
}
