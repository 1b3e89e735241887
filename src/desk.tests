// These tests run the real main, in the forms that a clerk uses.
import csv
import file_details
import io
import shlex
import system
import time
import server/scenarios {
  CommandResult, move_clock, read_file, remove_file, run_command, start_command, wait, write_file,
}
import ./office {
  column, everything_in, expect_denied, in_office, item, key_in_return, names_in, on_machine,
  open_list, paths_in, pay, present, present_before_return, refuse, run_form, run_once, scan,
}
import ./saved_records { batch_at, century, flagged, passed, write_records }

const heading = "item,routing,account,serial,amount,seen_at,payments,payable\n"

test "with nothing open, the list is just its first line" with scenarios {
  in_office(() => {
    present("a")
    expect run_form("--list-open") == CommandResult { stdout: heading }
  })
}

test "open items are listed by batch, and then by file name" with scenarios {
  in_office(() => {
    for serial in [70, 71] { present("first", serial) }
    for (name, serial) in [("z", 70), ("y", 71), ("x", 70)] {
      scan(name, serial)
      wait(1s)
    }

    _ = run_once()
    present("a", 71)
    expect open_list() == ["x 1 no", "y 1 no", "z 1 no", "a 1 no"]
  })
}

test "an item is open to the end of the window, even if its check is remembered for longer"
    with scenarios {
  in_office(() => {
    present("a b")
    move_clock(24h)
    present("c")
    move_clock(24h - 1m)
    expect open_list("--retention-days 2") == ["b 1 no", "c 1 no"]
    move_clock(2m)
    expect open_list("--retention-days 2") == ["c 1 no"]
  })
}

test "an item is payable while the file has a return from before it came in" with scenarios {
  in_office(() => {
    present("a early")
    late_row = office.return_keyed_late(70)
    present("b c")
    expect open_list() == ["early 1 no", "b 1 no", "c 1 no"]
    write_file("returns.csv", office.no_returns + late_row)
    expect open_list() == ["early 1 no", "b 1 yes", "c 1 yes"]
    write_file("returns.csv", office.no_returns + late_row.replace("NSF", "stop payment"))
    expect open_list() == ["early 1 no", "b 1 no", "c 1 no"]

    // Another copy uses the return up.
    write_file("returns.csv", office.no_returns + late_row)
    present("d")
    expect open_list() == ["early 2 no", "b 2 no", "c 2 no"]
  })
}

const forms: List<Text> = ["--list-open", "--pay x --by Ann", "--refuse x --by Ann"]

test "two forms at once, or a decision with no name, exit with 2" with scenarios {
  in_office(() => {
    form = each(
      "--list-open --refuse x --by Ann",
      "--refuse x --refuse=y --by Ann",
      "--list-open --pay x --by Ann",
      "--pay x --refuse x --by Ann",
      "--pay x --pay y --by Ann",
      "--pay x",
      "--refuse x",
      "--refuse x --by ''",
      "--refuse x --by ' \t\u{a0}'",
      "--list-open --by Ann",
      "in --once --note why",
    )
    expect run_form(form).exit_code == 2
  })
}

test "a form can't have the watch's own arguments" with scenarios {
  in_office(() => {
    before = everything_in(".")
    expect run_form("{each(forms)} {each("in", "--once", "--new-records")}").exit_code == 2
    expect run_form("").exit_code == 2 and everything_in(".") == before
  })
}

test "a form needs a history, and creates nothing without one" with scenarios {
  in_office(() => {
    before = everything_in(".")
    refused = run_command("{each(forms)} --returns returns.csv --records {each("uot", "in")}")
    expect refused.exit_code == 1 and refused.stderr.contains("no history")
    expect everything_in(".") == before
  })
}

test "a form stops at a lost record, or without the returns file" with scenarios {
  in_office(() => {
    present("a b")
    (lost, words) = each((paths_in("out/journal")[0], "no record"), ("returns.csv", "returns.csv"))
    remove_file(lost)
    refused = run_form(each(forms))
    expect refused.exit_code == 1 and refused.stdout == "" and refused.stderr.contains(words)
  })
}

test "the list waits its turn beside a watch, and includes a batch that was interrupted"
    with scenarios {
  in_office(() => {
    present("a b")
    watch = start_command(office.arguments)
    wait(5s)
    expect open_list() == ["b 1 no"]
    watch.signal(:kill)

    office.move_file(paths_in("out/journal")[0], "out/pending.json")
    listing = office.during_another_turn(() => {
      waiting = start_command("--list-open {office.shared_arguments}")
      expect waiting.wait_for_exit(5s) is none
      waiting
    })

    expect listing.wait_for_exit(1s) == 0 and listing.stdout().contains("_000001/b")
  })
}

// Check 70 passed on June 1, 2026, and its copy was flagged on June 5. Returns the copy's ITEM.
fn write_flagged_copy() -> Text {
  write_records([
    batch_at("2026-06-01T09:00:00Z", [passed("a70", 70)]),
    batch_at("2026-06-05T09:00:00Z", [flagged("b70", 70)]),
  ])

  item("b70")
}

test "the list sorts and logs a batch that was left pending, whose item can then be paid"
    with scenarios {
  in_office(() => {
    b = write_flagged_copy()
    office.move_file("out/{b}", "out/working/b70")
    office.move_file(paths_in("out/journal")[1], "out/pending.json")
    key_in_return(70, "2026-06-03T10:00:00Z")

    row = `"flagged/2026-06-05_000002/b70","'021000021","12345","70","950.00",`
      + `"2026-06-05T09:00:00.000Z","1","yes"`
    expect run_form("--list-open {century}") == CommandResult {
      stdout: "{heading}{row}\n",
      stderr: "info: batch done batch=2 read=1 passed=0 flagged=1 rejected=0\n",
    }

    expect run_form("--pay {b} --by 'desk 1' {century}") == CommandResult { stdout: "paid {b}\n" }
  })
}

test "a saved item whose image is gone isn't paid" with scenarios {
  in_office(() => {
    b = write_flagged_copy()
    remove_file("out/{b}")
    key_in_return(70, "2026-06-03T10:00:00Z")
    expect open_list(century) == ["b70 1 yes"]
    expect_denied("image", () => run_form("--pay {b} --by 'desk 1' {century}"))
  })
}

test "a form leaves a scan that has no verdict in working/, for the next run" with scenarios {
  in_office(() => {
    b = write_flagged_copy()
    write_file("out/working/c70", office.image(70))
    window = "--retention-days 30"
    expect open_list(window) == []
    expect_denied("not open", () => refuse(b, window))
    expect run_once(window).stderr.contains("batch=3 read=1 passed=1 flagged=0 rejected=0")
  })
}

test "a refusal closes the item, leaves its image, and is on the record" with scenarios {
  in_office(() => {
    present("a b c")
    b = item("b")
    expect refuse(b, "--note '-a, \"b\"\nc'") == CommandResult { stdout: "refused {b}\n" }
    expect open_list() == ["c 1 no"] and names_in("out/flagged") == "b c"

    record = read_file(paths_in("out/reports")[1]) else panic("it was listed")
    [names, row] = csv.rows(record, ',') else panic("there's one row")
    expect names.join(",") == "decided_at,decision,by,item,routing,account,serial,amount,file,note"
    expect time.parse(row[0]) is some(at) and Clock.now() - 1s <= at <= Clock.now()
    expect row[1..]
      == ["refused", "Ann", b, "'021000021", "12345", "70", "950.00", b, "'-a, \"b\"\nc"]

    present("d")
    expect column("review", "status").join(",")
      == "passed earlier,REVIEW,REVIEW,passed earlier,refused by clerk,flagged earlier,REVIEW"
    expect column("review", "file")[4] == b and column("batches", "read") == ["3", "1"]
  })
}

test "an item is refused once, even if its image is gone" with scenarios {
  in_office(() => {
    present("a b")
    b = item("b")
    remove_file("out/{b}")
    expect refuse(b).exit_code == 0
    again = "{each("--pay", "--refuse")} {b} --by Bo"
    expect_denied("already refused", () => run_form(again))
    expect run_form(again).stderr.contains("by Ann")
  })
}

test "nothing but an item that was flagged within the window is open" with scenarios {
  in_office(() => {
    present("a b c")
    expect refuse(item("c")).exit_code == 0
    move_clock(24h * 179)
    present("d")
    move_clock(24h * 2)
    first = paths_in("out/passed")[0].trim_prefix("out/")
    path = each(
      item("b"),
      item("c"),
      first,
      first.replace("passed", "flagged"),
      "d",
      "out/{item("d")}",
      "''",
    )
    expect_denied("not open", () => refuse(path))
    expect_denied("not open", () => pay(path))
  })
}

test "any item can be named by its cell on either list" (name: Text) with scenarios {
  in_office(() => {
    odd = each("", ",=1", ",'=1", "\n@", "'", system.decode_file_name([0xff]))
    present("a")
    scan("b{name.replace("/", "").replace("\u{0}", "").first_bytes(50)}{odd}z", 70)
    _ = run_once()

    cell = column("review", "file")[1]
    expect csv.rows(run_form("--list-open").stdout, ',')[1][0] == cell
    expect refuse(shlex.join([system.decode_file_name(cell)])).stdout == "refused {cell}\n"
    expect column("decisions", "item") == [cell]
  })
}

test "a watch knows of a refusal, even of one that was interrupted" with scenarios {
  in_office(() => {
    present("a b")
    _ = start_command(office.arguments)
    wait(5s)
    expect refuse(item("b")).exit_code == 0
    if each(true, false) {
      office.move_file(paths_in("out/journal")[1], "out/pending.json")
    }

    scan("c", 70)
    wait(3s)
    expect column("review", "status")[3] == "refused by clerk" and open_list() == ["c 1 no"]
    expect column("decisions", "by") == ["Ann"]
  })
}

test "a payment moves the image to a new folder in passed/, and is on the record" with scenarios {
  in_office(() => {
    present("a")
    present_before_return("b")
    b = item("b")
    expect pay(b) == CommandResult { stdout: "paid {b}\n" }

    moved = "passed/{time.date(Clock.now())}_000003/b"
    expect read_file("out/{moved}") == office.image(70) and names_in("out/flagged") == ""
    expect ["decision", "by", "item", "file", "note"].flat_map(name => column("decisions", name))
      == ["paid", "Ann", b, moved, ""]
    for path in [b, moved] {
      expect_denied("already paid", () => pay(path))
      expect_denied("already paid", () => refuse(path))
    }

    // The return has been used.
    present("c")
    expect column("review", "status").join(",")
      == "passed earlier,REVIEW,passed earlier,paid by clerk,REVIEW"
    expect [1, 3].map(row => column("review", "file")[row]) == [b, moved]
    expect column("batches", "passed") == ["1", "0", "0"] and open_list() == ["c 2 no"]
  })
}

test "a payment is denied with the first words that apply" with scenarios {
  in_office(() => {
    present("a early")
    present_before_return("b c")
    [early, b, c] = ["early", "b", "c"].map(name => item(name)) else panic("there are three")
    for path in [early, b] { remove_file("out/{path}") }
    expect_denied("no return", () => pay(early))
    expect_denied("image", () => pay(b))
    expect pay(c).exit_code == 0
    expect_denied("no return", () => pay(b))

    present_before_return("d")
    expect pay(item("d")).exit_code == 0
    expect_denied("three times", () => pay(early))
    expect_denied("already paid", () => pay(c))
    expect refuse(b).exit_code == 0
    expect_denied("already refused", () => pay(b))
  })
}

test "a folder or a link isn't paid in an image's place" with scenarios {
  in_office(() => {
    present("a")
    present_before_return("b c")
    b = item("b")
    path = system.any_path("out/{b}")
    remove_file("out/{b}")
    is_link = each(true, false)
    on_machine(() => if is_link {
      file_details.make_symlink("c", path)
    } else {
      io.make_folders(path)
    })

    expect_denied("image", () => pay(b))
  })
}

// Check 70 has two payable copies, 71 was returned only after its copy, and 72 has passed three
// times.
fn write_june_records() {
  write_records([
    batch_at("2026-06-01T09:00:00Z", [passed("a70", 70), passed("a71", 71), passed("a72", 72)]),
    batch_at("2026-06-05T09:00:00Z", [
      flagged("b70", 70),
      flagged("c70", 70),
      flagged("b71", 71),
      passed("b72", 72),
    ]),
    batch_at("2026-06-09T09:00:00Z", [passed("c72", 72)]),
    batch_at("2026-06-13T09:00:00Z", [flagged("again72", 72, "limit_reached")]),
  ])

  for (serial, day) in [(72, "03"), (72, "07"), (72, "11"), (70, "03"), (71, "06")] {
    key_in_return(serial, "2026-06-{day}T09:00:00Z")
  }
}

test "saved items that have no decision are listed, paid and refused" with scenarios {
  in_office(() => {
    write_june_records()
    expect run_form("--list-open {century}").stdout == heading + """
      "flagged/2026-06-05_000002/b70","'021000021","12345","70","950.00","2026-06-05T09:00:00.000Z","1","yes"
      "flagged/2026-06-05_000002/b71","'021000021","12345","71","950.00","2026-06-05T09:00:00.000Z","1","no"
      "flagged/2026-06-05_000002/c70","'021000021","12345","70","950.00","2026-06-05T09:00:00.000Z","1","yes"
      "flagged/2026-06-13_000004/again72","'021000021","12345","72","950.00","2026-06-13T09:00:00.000Z","3","no"

      """

    (b71, c70) = (item("b71"), item("c70"))
    (desk1, desk2) = ("--by 'desk 1' {century}", "--by 'desk 2' {century}")
    expect_denied("no return", () => run_form("--pay {b71} {desk1}"))
    expect_denied("three times", () => run_form("--pay {item("again72")} {desk1}"))
    expect run_form("--pay {c70} {desk1} --note 'the return was keyed late'")
      == CommandResult { stdout: "paid {c70}\n" }
    expect_denied("already paid", () => run_form("--refuse {c70} {desk2}"))
    expect run_form("--refuse {b71} {desk2}") == CommandResult { stdout: "refused {b71}\n" }
    expect open_list(century) == ["b70 2 no", "again72 3 no"]

    for serial in [70, 71] { scan("d{serial}", serial) }
    expect run_once(century).stderr.contains("read=2 passed=1 flagged=1 rejected=0")
    expect open_list(century) == ["b70 2 no", "again72 3 no", "d70 2 no"]
  })
}
