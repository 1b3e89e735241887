// Helpers for the tests that run the real main on a simulated machine.
import io
import server/scenarios { CommandResult, main_host, read_file, run_command, wait, write_file }

pub const arguments = "in --returns returns.csv"
pub const no_returns = "routing,account,serial,amount,reason,returned_at\n"

// Every check in these tests is the same but for its serial number.
pub fn image(serial: Int, routing: Str = "021000021") -> Text {
  "routing: {routing}\naccount: 12345\nserial: {serial}\namount: 950.00\n\nII*\n"
}

pub fn scan(name: Str, serial: Int) { write_file("in/{name}", image(serial)) }

pub fn set_up() {
  write_file("returns.csv", no_returns)
  main_host().run_function(() => io.make_folders("in") catch e { panic("no folder: {e}") })
}

pub fn run_once(more: Str = "") -> CommandResult { run_command("{arguments} {more}".trim()) }
