// checkwatch INCOMING --returns FILE --records FOLDER [--new-records] [--once]
//   [--retention-days N] [--workers N]
// checkwatch --list-open --returns FILE --records FOLDER [--retention-days N]
// checkwatch (--pay | --refuse) ITEM --by NAME [--note TEXT] --returns FILE --records FOLDER
//   [--retention-days N]
import cli
import io
import sockets
import system
import tasks
import unicode
import ./config { Config }
import ./desk { path_in_cell }
import ./incoming
import ./open_items { Request }
import ./presentment { Choice }
import ./runner { Watch }

// Watches a folder of check images, and flags the checks that have been presented before.
data Options {
  incoming: cli.File?,
  returns_path: cli.File,      // the CSV file of returned checks
  records: cli.File,           // where to keep the sorted files, the reports and the history
  new_records: Bool,           // begin a history there, on the first run only
  once: Bool,                  // compare the files that are there now, and exit
  retention_days: Days = 180,  // how long a check is remembered after it was last seen
  workers: Positive = 4,       // how many files to read at once
  list_open: Bool,             // list the flagged items that are undecided
  pay: Text?,                  // pay a flagged item, named by its file on the review list
  refuse: Text?,               // close a flagged item without paying it
  clerk: Text?,                // who is deciding
  note: cli.AnyText?,          // a note to keep with the decision
}

Options is cli.Cli {
  incoming as "INCOMING"
  returns_path as "--returns FILE"
  records as "--records FOLDER"
  pay as "--pay ITEM"
  refuse as "--refuse ITEM"
  clerk as "--by NAME"
  note as "--note TEXT"
}

// A century is as good as forever, and keeps the start of the window within the calendar.
type Days = Int where 1 <= it <= 36_500
type Positive = Int where it >= 1

// How long a batch has to finish after a signal. If it takes longer, the next run finishes it.
const grace = 30s

// What the command line asks for. A decision also has its ITEM as that was typed.
type Form = watch(Watch) | list_open | decide(Request, Text)

fn main() -> u8 {
  options = cli.read<Options>("checkwatch") catch e { return cli.report(e) }
  form = options.form() catch e { return cli.report(e) }
  config = Config {
    records: options.records.path(),
    returns_path: options.returns_path.path(),
    retention: 24h * options.retention_days,
  }

  (exit_code, received) = sockets.until_signal([:int, :term, :hup], grace, () => {
    run(form, config) catch e { io.report(1, "checkwatch: {e}") }
  })

  if received is some(signal) { Signals.exit_with_signal(signal) }
  exit_code
}

fn Options.form(self) -> Form {
  forms = [@incoming is not none, @list_open, @pay is not none, @refuse is not none]
  asked = @pay.map(item => (Choice.paid, item)) else @refuse.map(item => (Choice.refused, item))
  if forms.count(is_given => is_given) != 1 or (asked is not none and names_two_items()) {
    fail misuse("give just one of INCOMING, --list-open, --pay and --refuse")
  }

  if asked is none and (@clerk is not none or @note is not none) {
    fail misuse("--by and --note go only with --pay or --refuse")
  }

  if @incoming is some(folder) {
    return :watch(Watch {
      incoming: folder.path(),
      new_records: @new_records,
      worker_count: @workers,
      once: @once,
    })
  }

  if @once or @new_records {
    fail misuse("--once and --new-records go only with INCOMING")
  }

  (choice, item) = asked else return :list_open
  if @clerk is not some(clerk) or unicode.trim(clerk).is_empty() {
    fail misuse("--by needs the name of the clerk who is deciding")
  }

  :decide(Request { item: path_in_cell(item), choice, clerk, note: @note?.text() else "" }, item)
}

// `cli.read` keeps just the last of a repeated option, which would drop a decision in silence.
fn names_two_items() -> Bool {
  Env.args().count(argument => argument.cut('=').0 is "--pay" | "--refuse") > 1
}

fn misuse(message: LogLine) -> cli.Error { cli.invalid("checkwatch", message) }

fn run(form: Form, config: Config) -> u8 {
  match form {
    :watch(watch) => return run_watch(config, watch)
    :list_open => desk.list_open(config)
    :decide(request, item) => {
      desk.decide(config, request)

      // It has been made, so a signal mustn't keep the clerk from hearing that.
      line = system.raw_name_bytes("{request.choice.name} {item}\n")
      tasks.uncanceled(forever, () => io.write_stdout(line))
    }
  }

  0
}

fn run_watch(config: Config, watch: Watch) -> u8 {
  if incoming.overlaps(watch.incoming, config.records, config.returns_path) {
    return io.report(2, "checkwatch: keep INCOMING apart from the records and the returns file")
  }

  // A signal makes a file call fail in this way, which isn't worth reporting.
  runner.run(config, watch) catch io.Error { reason: :canceled, .. } {}
  0
}
