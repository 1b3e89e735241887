// These tests run the real main, in the forms that a clerk uses.
import csv
import file_details
import io
import shlex
import system
import tasks
import time
import server/scenarios {
  CommandResult, move_clock, power_loss, read_file, remove_file, run_command, start_command, wait,
  write_file,
}
import ./office {
  column, everything_in, in_office, item, key_in_return, names_in, on_machine, open_list, paths_in,
  run_form, run_once, scan, send_back,
}
import ./saved_records { batch_at, century, flagged, passed, write_records }

// Compares these copies of one check, in one batch.
fn present(names: Str, serial: Int = 70) {
  for name in names.words() { scan(name, serial) }
  expect run_once().exit_code == 0
}

fn pay(path: Str) -> CommandResult { run_form("--pay {path} --by Ann") }

fn refuse(path: Str, more: Str = "") -> CommandResult {
  run_form("--refuse {path} --by Ann {more}".trim())
}

// The command exits with 1, has just these of the words that scripts go by, and leaves all as it
// was.
fn expect_denied(words: Str, command: fn() -> CommandResult) {
  before = office.files_in("out")
  denied = command()
  expect denied.exit_code == 1 and denied.stdout == "" and office.files_in("out") == before
  all_words = ["already paid", "already refused", "not open", "three times", "no return", "image"]
  expect all_words.filter(each => denied.stderr.contains(each)) == [words]
}

const heading = "item,routing,account,serial,amount,seen_at,payments,payable\n"

test "with nothing open, the list is just its first line" with scenarios {
  in_office(() => {
    present("a")
    expect run_form("--list-open") == CommandResult { stdout: heading }
  })
}

test "open items are listed by batch, and then by file name" with scenarios {
  in_office(() => {
    for serial in [70, 71] { present("first", serial) }
    for (name, serial) in [("z", 70), ("y", 71), ("x", 70)] {
      scan(name, serial)
      wait(1s)
    }

    _ = run_once()
    present("a", 71)
    expect open_list() == ["x 1 no", "y 1 no", "z 1 no", "a 1 no"]
  })
}

test "an item is open to the end of the window, even if its check is remembered for longer"
    with scenarios {
  in_office(() => {
    present("a b")
    move_clock(24h)
    present("c")
    move_clock(24h - 1m)
    expect open_list("--retention-days 2") == ["b 1 no", "c 1 no"]
    move_clock(2m)
    expect open_list("--retention-days 2") == ["c 1 no"]
  })
}

test "an item is payable while the file has a return from before it came in" with scenarios {
  in_office(() => {
    present("a early")
    late_row = office.return_keyed_late(70)
    present("b c")
    expect open_list() == ["early 1 no", "b 1 no", "c 1 no"]
    write_file("returns.csv", office.no_returns + late_row)
    expect open_list() == ["early 1 no", "b 1 yes", "c 1 yes"]
    write_file("returns.csv", office.no_returns + late_row.replace("NSF", "stop payment"))
    expect open_list() == ["early 1 no", "b 1 no", "c 1 no"]

    // Another copy uses the return up.
    write_file("returns.csv", office.no_returns + late_row)
    present("d")
    expect open_list() == ["early 2 no", "b 2 no", "c 2 no"]
  })
}

const forms: List<Text> = ["--list-open", "--pay x --by Ann", "--refuse x --by Ann"]

test "two forms at once, or a decision with no name, exit with 2" with scenarios {
  in_office(() => {
    form = each(
      "--list-open --refuse x --by Ann",
      "--refuse x --refuse=y --by Ann",
      "--list-open --pay x --by Ann",
      "--pay x --refuse x --by Ann",
      "--pay x --pay y --by Ann",
      "--pay x",
      "--refuse x",
      "--refuse x --by ''",
      "--refuse x --by ' \t\u{a0}'",
      "--list-open --by Ann",
      "in --once --note why",
    )
    expect run_form(form).exit_code == 2
  })
}

test "a form can't have the watch's own arguments" with scenarios {
  in_office(() => {
    before = everything_in(".")
    expect run_form("{each(forms)} {each("in", "--once", "--new-records")}").exit_code == 2
    expect run_form("").exit_code == 2 and everything_in(".") == before
  })
}

test "a form needs a history, and creates nothing without one" with scenarios {
  in_office(() => {
    before = everything_in(".")
    refused = run_command("{each(forms)} --returns returns.csv --records {each("uot", "in")}")
    expect refused.exit_code == 1 and refused.stderr.contains("no history")
    expect everything_in(".") == before
  })
}

test "a form stops at a lost record, or without the returns file" with scenarios {
  in_office(() => {
    present("a b")
    (lost, words) = each((paths_in("out/journal")[0], "no record"), ("returns.csv", "returns.csv"))
    remove_file(lost)
    refused = run_form(each(forms))
    expect refused.exit_code == 1 and refused.stdout == "" and refused.stderr.contains(words)
  })
}

test "the list waits its turn beside a watch, and includes a batch that was interrupted"
    with scenarios {
  in_office(() => {
    present("a b")
    watch = start_command(office.arguments)
    wait(5s)
    expect open_list() == ["b 1 no"]
    watch.signal(:kill)

    office.move_file(paths_in("out/journal")[0], "out/pending.json")
    listing = office.during_another_turn(() => {
      waiting = start_command("--list-open {office.shared_arguments}")
      expect waiting.wait_for_exit(5s) is none
      waiting
    })

    expect listing.wait_for_exit(1s) == 0 and listing.stdout().contains("_000001/b")
  })
}

test "a refusal closes the item, leaves its image, and is on the record" with scenarios {
  in_office(() => {
    present("a b c")
    b = item("b")
    expect refuse(b, "--note '-a, \"b\"\nc'") == CommandResult { stdout: "refused {b}\n" }
    expect open_list() == ["c 1 no"] and names_in("out/flagged") == "b c"

    record = read_file(paths_in("out/reports")[1]) else panic("it was listed")
    [names, row] = csv.rows(record, ',') else panic("there's one row")
    expect names.join(",") == "decided_at,decision,by,item,routing,account,serial,amount,file,note"
    expect time.parse(row[0]) is some(at) and Clock.now() - 1s <= at <= Clock.now()
    expect row[1..]
      == ["refused", "Ann", b, "'021000021", "12345", "70", "950.00", b, "'-a, \"b\"\nc"]

    present("d")
    expect column("review", "status").join(",")
      == "passed earlier,REVIEW,REVIEW,passed earlier,refused by clerk,flagged earlier,REVIEW"
    expect column("review", "file")[4] == b and column("batches", "read") == ["3", "1"]
  })
}

test "an item is refused once, even if its image is gone" with scenarios {
  in_office(() => {
    present("a b")
    b = item("b")
    remove_file("out/{b}")
    expect refuse(b).exit_code == 0
    again = "{each("--pay", "--refuse")} {b} --by Bo"
    expect_denied("already refused", () => run_form(again))
    expect run_form(again).stderr.contains("by Ann")
  })
}

test "nothing but an item that was flagged within the window is open" with scenarios {
  in_office(() => {
    present("a b c")
    expect refuse(item("c")).exit_code == 0
    move_clock(24h * 179)
    present("d")
    move_clock(24h * 2)
    first = paths_in("out/passed")[0].trim_prefix("out/")
    path = each(
      item("b"),
      item("c"),
      first,
      first.replace("passed", "flagged"),
      "d",
      "out/{item("d")}",
      "''",
    )
    expect_denied("not open", () => refuse(path))
    expect_denied("not open", () => pay(path))
  })
}

test "any item can be named by its cell on either list" (name: Text) with scenarios {
  in_office(() => {
    odd = each("", ",=1", ",'=1", "\n@", "'", system.decode_file_name([0xff]))
    present("a")
    scan("b{name.replace("/", "").replace("\u{0}", "").first_bytes(50)}{odd}z", 70)
    _ = run_once()

    cell = column("review", "file")[1]
    expect csv.rows(run_form("--list-open").stdout, ',')[1][0] == cell
    expect refuse(shlex.join([system.decode_file_name(cell)])).stdout == "refused {cell}\n"
    expect column("decisions", "item") == [cell]
  })
}

test "a watch knows of a refusal, even of one that was interrupted" with scenarios {
  in_office(() => {
    present("a b")
    _ = start_command(office.arguments)
    wait(5s)
    expect refuse(item("b")).exit_code == 0
    if each(true, false) {
      office.move_file(paths_in("out/journal")[1], "out/pending.json")
    }

    scan("c", 70)
    wait(3s)
    expect column("review", "status")[3] == "refused by clerk" and open_list() == ["c 1 no"]
    expect column("decisions", "by") == ["Ann"]
  })
}

test "a refusal whose record is lost stops a watch and a clerk" with scenarios {
  in_office(() => {
    present("a b")
    watch = start_command(office.arguments)
    wait(5s)
    expect refuse(item("b")).exit_code == 0
    remove_file(paths_in("out/journal")[1])

    scan("c", 70)
    lost = "checkwatch: the journal has no record of batch 2\n"
    expect watch.wait_for_exit(5s) == 1 and watch.stderr() == lost
    expect refuse(item("b")) == CommandResult { exit_code: 1, stderr: lost }
  })
}

// These copies come back before the check's return is in the file.
fn present_before_return(names: Str) {
  row = office.return_keyed_late(70)
  present(names)
  office.key_in(row)
}

test "a payment moves the image to a new folder in passed/, and is on the record" with scenarios {
  in_office(() => {
    present("a")
    present_before_return("b")
    b = item("b")
    expect pay(b) == CommandResult { stdout: "paid {b}\n" }

    moved = "passed/{time.date(Clock.now())}_000003/b"
    expect read_file("out/{moved}") == office.image(70) and names_in("out/flagged") == ""
    expect ["decision", "by", "item", "file", "note"].flat_map(name => column("decisions", name))
      == ["paid", "Ann", b, moved, ""]
    for path in [b, moved] {
      expect_denied("already paid", () => pay(path))
      expect_denied("already paid", () => refuse(path))
    }

    // The return has been used.
    present("c")
    expect column("review", "status").join(",")
      == "passed earlier,REVIEW,passed earlier,paid by clerk,REVIEW"
    expect [1, 3].map(row => column("review", "file")[row]) == [b, moved]
    expect column("batches", "passed") == ["1", "0", "0"] and open_list() == ["c 2 no"]
  })
}

test "a payment is denied with the first words that apply" with scenarios {
  in_office(() => {
    present("a early")
    present_before_return("b c")
    [early, b, c] = ["early", "b", "c"].map(name => item(name)) else panic("there are three")
    for path in [early, b] { remove_file("out/{path}") }
    expect_denied("no return", () => pay(early))
    expect_denied("image", () => pay(b))
    expect pay(c).exit_code == 0
    expect_denied("no return", () => pay(b))

    present_before_return("d")
    expect pay(item("d")).exit_code == 0
    expect_denied("three times", () => pay(early))
    expect_denied("already paid", () => pay(c))
    expect refuse(b).exit_code == 0
    expect_denied("already refused", () => pay(b))
  })
}

test "a folder or a link isn't paid in an image's place" with scenarios {
  in_office(() => {
    present("a")
    present_before_return("b c")
    b = item("b")
    path = system.any_path("out/{b}")
    remove_file("out/{b}")
    is_link = each(true, false)
    on_machine(() => if is_link {
      file_details.make_symlink("c", path)
    } else {
      io.make_folders(path)
    })

    expect_denied("image", () => pay(b))
  })
}

test "a payment keeps its check in the window, once the batches before it are archived"
    with scenarios {
  in_office(() => {
    present("a")
    present_before_return("b")
    move_clock(24h * 179)
    form = each("--pay", "--refuse")
    expect run_form("{form} {item("b")} --by Ann").exit_code == 0

    move_clock(24h * 179)
    for path in paths_in("out/journal")[..2] { remove_file(path) }
    present("c")
    expect open_list() == if form == "--pay" { ["c 2 no"] } else { [] }
  })
}

test "a payment uses up its return, even if the clock has been put back" with scenarios {
  in_office(() => {
    present("a")
    move_clock(24h * 3)
    present_before_return("b c")
    move_clock(24h * -2)
    expect pay(item("b")).exit_code == 0

    // The day that the clock showed has now left the window.
    move_clock(24h * 181)
    expect_denied("no return", () => pay(item("c")))
  })
}

test "payments from after the clock was put back count while their check is in the window"
    with scenarios {
  in_office(() => {
    present("a")
    move_clock(24h * 9)
    present("b")
    for (name, days) in [("c", -6), ("d", 3)] {
      move_clock(24h * days)
      send_back(70, pause: 1s)
      present(name)
    }

    move_clock(24h * 182)
    expect open_list() == ["b 3 no"]
    expect_denied("three times", () => pay(item("b")))
    present("e")
    expect names_in("out/passed") == "a c d"
  })
}

// Check 70 has two payable copies, 71 was returned only after its copy, and 72 has passed three
// times.
fn write_june_records() {
  write_records([
    batch_at("2026-06-01T09:00:00Z", [passed("a70", 70), passed("a71", 71), passed("a72", 72)]),
    batch_at("2026-06-05T09:00:00Z", [
      flagged("b70", 70),
      flagged("c70", 70),
      flagged("b71", 71),
      passed("b72", 72),
    ]),
    batch_at("2026-06-09T09:00:00Z", [passed("c72", 72)]),
    batch_at("2026-06-13T09:00:00Z", [flagged("again72", 72, "limit_reached")]),
  ])

  for (serial, day) in [(72, "03"), (72, "07"), (72, "11"), (70, "03"), (71, "06")] {
    key_in_return(serial, "2026-06-{day}T09:00:00Z")
  }
}

test "saved items that have no decision are listed, paid and refused" with scenarios {
  in_office(() => {
    write_june_records()
    expect run_form("--list-open {century}").stdout == heading + """
      "flagged/2026-06-05_000002/b70","'021000021","12345","70","950.00","2026-06-05T09:00:00.000Z","1","yes"
      "flagged/2026-06-05_000002/b71","'021000021","12345","71","950.00","2026-06-05T09:00:00.000Z","1","no"
      "flagged/2026-06-05_000002/c70","'021000021","12345","70","950.00","2026-06-05T09:00:00.000Z","1","yes"
      "flagged/2026-06-13_000004/again72","'021000021","12345","72","950.00","2026-06-13T09:00:00.000Z","3","no"

      """

    (b71, c70) = (item("b71"), item("c70"))
    (desk1, desk2) = ("--by 'desk 1' {century}", "--by 'desk 2' {century}")
    expect_denied("no return", () => run_form("--pay {b71} {desk1}"))
    expect_denied("three times", () => run_form("--pay {item("again72")} {desk1}"))
    expect run_form("--pay {c70} {desk1} --note 'the return was keyed late'")
      == CommandResult { stdout: "paid {c70}\n" }
    expect_denied("already paid", () => run_form("--refuse {c70} {desk2}"))
    expect run_form("--refuse {b71} {desk2}") == CommandResult { stdout: "refused {b71}\n" }
    expect open_list(century) == ["b70 2 no", "again72 3 no"]

    for serial in [70, 71] { scan("d{serial}", serial) }
    expect run_once(century).stderr.contains("read=2 passed=1 flagged=1 rejected=0")
    expect open_list(century) == ["b70 2 no", "again72 3 no", "d70 2 no"]
  })
}

// Each is a reason and a time. The first is for serial number 70, the next for 71, and so on.
fn key_in_from_70(returns: [Str]) {
  for index, cells in returns { office.key_in("{office.check_cells(70 + index)},{cells}\n") }
}

test "a check that passed on June 1 passes again by a date or by R01" with scenarios {
  in_office(() => {
    (returns, passed_again): (List<Str>, Str) = each(
      (["NSF,2026-06-03", "NSF,2026-06-01", "NSF,2026-06-03T10:00:00Z"], "b70 b71 b72"),
      (
        ["NSF,2026-05-31", "NSF,2099-01-01", "stop payment,2026-06-03", "NSF,2026-06-01T08:00:00Z"],
        "",
      ),
      (
        [
          "R01,2026-06-03T10:00:00Z",
          "r01,2026-06-03",
          "R08,2026-06-03",
          "R09,2026-06-03T10:00:00Z",
          "R10,2026-06-03",
        ],
        "b70 b71",
      ),
    )
    firsts = List.filled_by(returns.size, index => passed("a{70 + index}", 70 + index))
    write_records([batch_at("2026-06-01T09:00:00Z", firsts)])
    key_in_from_70(returns)
    for serial in 70..70 + returns.size { scan("b{serial}", serial) }

    count = passed_again.words().count()
    counts = "read={returns.size} passed={count} flagged={returns.size - count} rejected=0"
    expect run_once(century) == CommandResult { stderr: "info: batch done batch=2 {counts}\n" }
    expect names_in("out/passed")
      == "{firsts.map(each => each.file).join(" ")} {passed_again}".trim()
  })
}

test "a day that doesn't exist, a date with slashes and a time with no zone are skipped"
    with scenarios {
  in_office(() => {
    serials = [70, 71, 72, 73]
    write_records([
      batch_at("2026-06-01T09:00:00Z", serials.map(serial => passed("a{serial}", serial))),
      batch_at("2026-07-05T09:00:00Z", serials.map(serial => flagged("b{serial}", serial))),
    ])
    key_in_from_70([
      "NSF,2026-06-31", "NSF,06/03/2026", "NSF,2026-06-03T10:00:00", "NSF,2026-06-30",
    ])
    expect open_list(century) == ["b70 1 no", "b71 1 no", "b72 1 no", "b73 1 yes"]
    expect run_form("--list-open {century}").stderr.count("skipped a return") == 3
  })
}

test "a saved item is payable by a date, to the edges of its day" with scenarios {
  in_office(() => {
    write_records([
      batch_at("2026-06-01T23:59:59Z", [passed("a70", 70), passed("a72", 72), passed("a73", 73)]),
      batch_at("2026-06-02T00:00:00Z", [passed("a71", 71)]),
      batch_at("2026-06-04T23:59:59Z", [
        flagged("b70", 70),
        flagged("b71", 71),
        flagged("b72", 72),
      ]),
      batch_at("2026-06-05T00:00:00Z", [flagged("b73", 73)]),
    ])
    key_in_from_70(["R01,2026-06-01", "R01,2026-06-01", "R01,2026-06-05", "R01,2026-06-05"])
    expect open_list(century) == ["b70 1 yes", "b71 1 no", "b72 1 no", "b73 1 yes"]

    (b72, b73) = (item("b72"), item("b73"))
    expect_denied("no return", () => run_form("--pay {b72} --by 'desk 1' {century}"))
    expect run_form("--pay {b73} --by 'desk 1' {century}")
      == CommandResult { stdout: "paid {b73}\n" }
  })
}

test "records that were written while the clock was put back keep all three payments"
    with scenarios {
  in_office(() => {
    write_records([
      batch_at("1982-06-01T09:00:00Z", [passed("a", 70)]),
      batch_at("1994-06-01T09:00:00Z", [flagged("b", 70)]),
      batch_at("1983-06-01T09:00:00Z", [passed("c", 70)]),
      batch_at("1984-06-01T09:00:00Z", [passed("d", 70)]),
    ])
    for year in [1983, 1984] { key_in_return(70, "{year}-05-28T12:00:00Z") }
    window = "--retention-days 14600"
    expect open_list(window) == ["b 3 no"]
    expect_denied("three times", () => run_form("--pay {item("b")} --by 'desk 1' {window}"))
  })
}

test "a last return that may be cut in its offset or its reason waits for its line ending"
    with scenarios {
  in_office(() => {
    write_records([
      batch_at("2026-06-01T09:00:00Z", [passed("a70", 70), passed("a71", 71)]),
      batch_at("2026-06-05T09:00:00Z", [flagged("b70", 70), flagged("b71", 71)]),
    ])
    (names, cells, rest) = each(
      ("reason,returned_at", "NSF,2026-06-01T14:15:00+05", ":30"),
      ("returned_at,reason", "2026-06-03T10:00:00Z,NSF", " fee refund"),
    )
    rows = [71, 70].map(serial => "{office.check_cells(serial)},{cells}").join("\n")
    write_file("returns.csv", "routing,account,serial,amount,{names}\n{rows}")
    expect open_list(century) == ["b70 1 no", "b71 1 yes"]

    scan("c70", 70)
    expect run_once(century).stderr.contains("skipped a return")
    expect names_in("out/passed") == "a70 a71"

    was_whole = each(true, false)
    office.key_in(if was_whole { "\n" } else { "{rest}\n" })
    expect open_list(century)[0] == if was_whole { "b70 1 yes" } else { "b70 1 no" }
  })
}

test "a dated return that's keyed twice allows one more payment" with scenarios {
  in_office(() => {
    present("a")
    move_clock(24h)
    today = time.date(Clock.now())
    for returned_at in ["{today}", each("{today}", time.format(Clock.now()))] {
      key_in_return(70, returned_at)
    }

    for name in ["b", "c"] { present(name) }
    expect names_in("out/passed") == "a b"
    expect_denied("no return", () => pay(item("c")))
  })
}

test "a third payment needs a row of another day, or two rows with times" with scenarios {
  in_office(() => {
    // Each check has been paid twice, but for 76.
    serials = [70, 71, 72, 73, 74, 75, 76]
    write_records([
      batch_at("2026-06-01T09:00:00Z", serials.map(serial => passed("a", serial))),
      batch_at("2026-06-05T09:00:00Z", serials[..6].map(serial => passed("b", serial))),
      batch_at("2026-06-08T09:00:00Z", serials.map(serial => flagged("c{serial}", serial))),
    ])
    for (serial, reason, returned_at) in [
      (70, "NSF", "2026-06-05"),
      (70, "R01", "2026-06-05"),
      (71, "NSF", "2026-06-05"),
      (71, "NSF", "2026-06-05T08:00:00Z"),
      (72, "NSF", "2026-06-05"),
      (72, "NSF", "2026-06-05T15:00:00Z"),
      (73, "NSF", "2026-06-04T23:30:00-05:00"),
      (73, "NSF", "2026-06-05"),
      (74, "NSF", "2026-06-04"),
      (74, "NSF", "2026-06-05"),
      (75, "NSF", "2026-06-05T08:00:00Z"),
      (75, "NSF", "2026-06-05"),
      (75, "NSF", "2026-06-05T15:00:00Z"),
      (76, "NSF", "2026-06-01"),
      (76, "NSF", "2026-06-01T08:00:00Z"),
    ] {
      key_in_return(serial, returned_at, reason)
    }

    expect open_list(century)
      == ["c70 2 no", "c71 2 no", "c72 2 no", "c73 2 no", "c74 2 yes", "c75 2 yes", "c76 1 yes"]
    for serial in 70..=76 { scan("d{serial}", serial) }
    expect run_once(century).stderr.contains("read=7 passed=3 flagged=4 rejected=0")
    expect names_in("out/passed") == "a b d74 d75 d76"
  })
}

test "a clerk can't use a date before its day, even if the clock has been put back" with scenarios {
  in_office(() => {
    present("a")
    move_clock(24h * 3)
    present("b")
    key_in_return(70, "{time.date(Clock.now())}", "R01")
    move_clock(-24h)
    expect open_list() == ["b 1 no"]
    expect_denied("no return", () => pay(item("b")))
    move_clock(24h)
    expect open_list() == ["b 1 yes"] and pay(item("b")).exit_code == 0
  })
}

test "clerks and a watch that act at once use one date once" with scenarios {
  set_time_limit(120s)
  in_office(() => {
    for name in ["a", "b", "c"] { present(name) }
    today = time.date(Clock.now())
    key_in_return(70, "{today}", "R01")
    _ = start_command(office.arguments)
    wait(5s)

    for name in ["d", "e"] { scan(name, 70) }
    wait(each(900ms, 1s, 1100ms, 3s))
    items = [item("b"), item("c")]
    _ = simulate(only: [], () => tasks.map_index(2, at => pay(items[at])))
    wait(5s)
    scan("f", 70)
    wait(5s)

    expect paths_in("out/passed").size == 2 and time.date(Clock.now()) == today
    expect open_list().map(row => copy row[2..]) == List.filled(4, "2 no")
  })
}

// One check has passed, and there's one return for two flagged copies of it, b and c.
fn with_two_payable(scene: fn(Str, Str)) {
  in_office(() => {
    present("a")
    present_before_return("b c")
    scene(item("b"), item("c"))
  })
}

// Stands in for whatever pays the checks, which takes the images away. Returns their paths.
fn collect() -> List<Text> {
  paths = paths_in("out/passed")
  for path in paths { remove_file(path) }
  paths
}

type Sequel = run | same_decision | other_decision

// The decision is completed or never happened, and it lasts if it exited with 0.
fn expect_all_or_nothing(form: Str, done: Str) {
  with_two_payable((b, c) => {
    first = simulate(() => run_form("{form} {b} --by Ann"))
    if each(true, false) { power_loss() }

    sequel: Sequel = each(Sequel.all)
    match sequel {
      :run => expect run_once().exit_code == 0
      :same_decision => {
        again = run_form("{form} {b} --by Bo")
        expect again.exit_code == 0 or again.stderr.contains("already {done} by Ann")
      }
      :other_decision => expect refuse(c).exit_code == 0
    }

    power_loss()
    times = column("decisions", "item").count(path => path == b)
    expect times <= 1 and (times == 1 or (first.exit_code != 0 and sequel is not :same_decision))
    is_paid = times == 1 and form == "--pay"
    expect names_in("out/passed") == if is_paid { "a b" } else { "a" }
    expect names_in("out/flagged") == if is_paid { "c" } else { "b c" }
    expect open_list().has("b 1 yes") == (times == 0)

    present("d")
    expect names_in("out/passed") == if is_paid { "a b" } else { "a d" }
  })
}

test "whatever fails, a payment is made once or not at all" with scenarios {
  set_time_limit(120s)
  expect_all_or_nothing("--pay", "paid")
}

test "whatever fails, a refusal is made once or not at all" with scenarios {
  set_time_limit(120s)
  expect_all_or_nothing("--refuse", "refused")
}

test "whatever fails, and fails again in recovery, an image is handed over at one path"
    with scenarios {
  set_time_limit(120s)
  with_two_payable((b, c) => {
    var handed_over = Set.of(paths_in("out/passed"))
    simulate(
      () => for path in [b, c] {
        _ = pay(path)
        handed_over.extend(paths_in("out/passed"))
      }
    )

    power_loss()
    _ = pay(b)
    expect paths_in("out/passed").size == 2 and paths_in("out/flagged").size == 1
    expect Set.of(paths_in("out/passed")).has_all(handed_over)
    expect column("decisions", "file").map(file => "out/{file}") == paths_in("out/passed")[1..]
  })
}

test "whatever fails in a payment, a watch that's running doesn't use its return again"
    with scenarios {
  set_time_limit(120s)
  with_two_payable((b, _) => {
    watch = start_command(office.arguments)
    wait(5s)
    paid = simulate(() => pay(b))
    scan("d", 70)
    wait(3s)
    watch.signal(:kill)
    expect run_once().exit_code == 0

    is_paid = column("decisions", "item") == [b]
    expect is_paid or paid.exit_code != 0
    expect names_in("out/passed") == if is_paid { "a b" } else { "a d" }
  })
}

test "whatever fails in a batch, a clerk doesn't use its return again" with scenarios {
  set_time_limit(120s)
  with_two_payable((b, _) => {
    scan("d", 70)
    _ = simulate(() => run_once())
    paid = pay(b)
    power_loss()
    expect run_once().exit_code == 0
    expect paid.exit_code == 0 or paid.stderr.contains("no return")
    expect names_in("out/passed") == if paid.exit_code == 0 { "a b" } else { "a d" }
    expect column("batches", "read") == ["1", "2", "1"]
  })
}

test "an image that has been collected isn't handed over again when its payment is completed"
    with scenarios {
  with_two_payable((b, _) => {
    expect pay(b).exit_code == 0 and collect().size == 2
    office.move_file(paths_in("out/journal")[2], "out/pending.json")
    on_machine(() => io.remove_tree("out/flagged"))
    expect run_once() == CommandResult {}
    expect collect() == [] and column("decisions", "item") == [b]
  })
}

test "an image that a power cut left in both folders is only in passed/ once that's completed"
    with scenarios {
  with_two_payable((b, _) => {
    expect pay(b).exit_code == 0
    office.move_file(paths_in("out/journal")[2], "out/pending.json")
    (moved, original) = (system.any_path(paths_in("out/passed")[1]), system.any_path("out/{b}"))
    on_machine(() => file_details.make_hard_link(moved, original))

    expect run_once().exit_code == 0
    expect names_in("out/passed") == "a b" and names_in("out/flagged") == "c"
  })
}

test "a paid image survives a power cut, even if the scanner never synced it" with scenarios {
  in_office(() => {
    present("a")
    row = office.return_keyed_late(70)
    on_machine(() => io.save("in/b", office.image(70), durable: false))

    expect run_once().exit_code == 0
    office.key_in(row)
    expect pay(item("b")).exit_code == 0
    simulate(only: [], () => power_loss())
    expect read_file(paths_in("out/passed")[1]) == office.image(70)
  })
}

test "clerks and a watch that act at once use one return once, and decide an item once"
    with scenarios {
  set_time_limit(120s)
  with_two_payable((b, c) => {
    watch = start_command(office.arguments)
    wait(5s)

    // The watch takes a file up when it has been there for a second.
    scan("d", 70)
    wait(each(900ms, 1s, 1100ms))
    asked = [
      "--pay {b} --by A",
      "--pay {b} --by B",
      "--refuse {b} --by C",
      "--pay {c} --by D",
      "--list-open",
    ]
    results = simulate(only: [], () => tasks.map_index(asked.size, at => run_form(asked[at])))
    wait(1m)

    [first, second, refusal, sibling, listing] =
      results.map(each => each.exit_code == 0) else panic("there are five")
    expect listing and [first, second, refusal].count(is_made => is_made) == 1
    payee = if first or second { "b" } else if sibling { "c" } else { "d" }
    expect names_in("out/passed") == "a {payee}" and names_in("in") == ""
    expect column("decisions", "item").sorted() == if sibling { [b, c] } else { [b] }
    expect watch.exit_code() is none and run_once().stderr.contains("another run is using")
  })
}

test "wherever a payment is paused, another command comes wholly before it or after"
    with scenarios {
  set_time_limit(120s)
  with_two_payable((b, c) => {
    other = each("--pay {c} --by Bo", "--list-open")
    scenarios.check_concurrent(
      "--pay {b} --by Ann {office.shared_arguments}",
      "{other} {office.shared_arguments}",
      reads: ["--list-open {office.shared_arguments}"],
    )
  })
}

test "a decision waits its turn, and a signal then leaves the item open" with scenarios {
  with_two_payable((b, c) => {
    patient = office.during_another_turn(() => {
      [stopped, waiting] = [b, c].map(path => {
        start_command("--pay {path} --by Ann {office.shared_arguments}")
      }) else panic("there are two")

      wait(1m)
      stopped.signal(:term)
      expect stopped.wait_for_exit(1s) == 143 and waiting.exit_code() is none
      waiting
    })

    expect patient.wait_for_exit(1s) == 0 and open_list() == ["b 2 no"]
  })
}

test "a signal at any time leaves no payment half done, or untold" (delay_ms: u8) with scenarios {
  with_two_payable((b, _) => {
    process = start_command("--pay {b} --by Ann {office.shared_arguments}")
    wait(1ms * Int(delay_ms))
    process.signal(:term)
    _ = process.wait_for_exit(1m)

    is_told = process.stdout() == "paid {b}\n"
    expect names_in("out/passed") == if is_told { "a b" } else { "a" }
    expect open_list() == if is_told { ["c 2 no"] } else { ["b 1 yes", "c 1 yes"] }
  })
}
