// These tests run the real main, in the forms that a clerk uses.
import server/scenarios {
  CommandResult, move_clock, read_file, remove_file, run_command, start_command, wait, write_file,
}
import ./main
import ./office {
  everything_in, names_in, open_list, paths_in, run_form, run_once, scan, send_back,
}

fn in_office(scene: fn()) {
  scenarios.run(main.main, autostart: false, () => {
    office.set_up()
    scene()
  })
}

// Compares these copies of one check, in one batch.
fn present(names: Str, serial: Int = 70) {
  for name in names.words() { scan(name, serial) }
  expect run_once().exit_code == 0
}

const heading = "item,routing,account,serial,amount,seen_at,payments,payable\n"

test "with nothing open, the list is just its first line" with scenarios {
  in_office(() => {
    present("a")
    expect run_form("--list-open") == CommandResult { stdout: heading }
  })
}

test "open items are listed by batch, and then by file name" with scenarios {
  in_office(() => {
    for serial in [70, 71] { present("first", serial) }
    for (name, serial) in [("z", 70), ("y", 71), ("x", 70)] {
      scan(name, serial)
      wait(1s)
    }

    _ = run_once()
    present("a", 71)
    expect open_list() == ["x 1 no", "y 1 no", "z 1 no", "a 1 no"]
  })
}

test "an item is open to the end of the window, even if its check is remembered for longer"
    with scenarios {
  in_office(() => {
    present("a b")
    move_clock(24h)
    present("c")
    move_clock(24h - 1m)
    expect open_list("--retention-days 2") == ["b 1 no", "c 1 no"]
    move_clock(2m)
    expect open_list("--retention-days 2") == ["c 1 no"]
  })
}

test "an item is payable while the file has a return from before it came in" with scenarios {
  in_office(() => {
    present("a early")
    late_row = office.return_keyed_late(70)
    present("b c")
    expect open_list() == ["early 1 no", "b 1 no", "c 1 no"]
    write_file("returns.csv", office.no_returns + late_row)
    expect open_list() == ["early 1 no", "b 1 yes", "c 1 yes"]
    write_file("returns.csv", office.no_returns + late_row.replace("NSF", "stop payment"))
    expect open_list() == ["early 1 no", "b 1 no", "c 1 no"]

    // Another copy uses the return up.
    write_file("returns.csv", office.no_returns + late_row)
    present("d")
    expect open_list() == ["early 2 no", "b 2 no", "c 2 no"]
  })
}

const forms: List<Text> = ["--list-open"]

test "a form can't have the watch's own arguments" with scenarios {
  in_office(() => {
    before = everything_in(".")
    expect run_form("{each(forms)} {each("in", "--once", "--new-records")}").exit_code == 2
    expect run_form("").exit_code == 2 and everything_in(".") == before
  })
}

test "a form needs a history, and creates nothing without one" with scenarios {
  in_office(() => {
    before = everything_in(".")
    refused = run_command("{each(forms)} --returns returns.csv --records {each("uot", "in")}")
    expect refused.exit_code == 1 and refused.stderr.contains("no history")
    expect everything_in(".") == before
  })
}

test "a form stops at a lost record, or without the returns file" with scenarios {
  in_office(() => {
    present("a b")
    (lost, words) = each((paths_in("out/journal")[0], "no record"), ("returns.csv", "returns.csv"))
    remove_file(lost)
    refused = run_form(each(forms))
    expect refused.exit_code == 1 and refused.stdout == "" and refused.stderr.contains(words)
  })
}

test "the list waits its turn beside a watch, and includes a batch that was interrupted"
    with scenarios {
  in_office(() => {
    present("a b")
    watch = start_command(office.arguments)
    wait(5s)
    expect open_list() == ["b 1 no"]
    watch.signal(:kill)

    office.move_file(paths_in("out/journal")[0], "out/pending.json")
    listing = office.during_another_turn(() => {
      waiting = start_command("--list-open {office.shared_arguments}")
      expect waiting.wait_for_exit(5s) is none
      waiting
    })

    expect listing.wait_for_exit(1s) == 0 and listing.stdout().contains("_000001/b")
  })
}
