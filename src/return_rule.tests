// These tests run the real main on returns with times and dates. src/history.tests tries the rule
// by itself.
import tasks
import time
import server/scenarios { CommandResult, move_clock, start_command, wait }
import ./office {
  expect_denied, in_office, item, key_in_return, names_in, open_list, paths_in, pay, present,
  run_form, run_once, scan, send_back,
}
import ./saved_records { batch_at, century, flagged, passed, write_records }

// Each is a reason and a time. The first is for serial number 70, the next for 71, and so on.
fn key_in_from_70(returns: [Str]) {
  for index, cells in returns { office.key_in("{office.check_cells(70 + index)},{cells}\n") }
}

test "a check that passed on June 1 passes again by a date or by R01" with scenarios {
  in_office(() => {
    (returns, passed_again): (List<Str>, Str) = each(
      (["NSF,2026-06-03", "NSF,2026-06-01", "NSF,2026-06-03T10:00:00Z"], "b70 b71 b72"),
      (
        ["NSF,2026-05-31", "NSF,2099-01-01", "stop payment,2026-06-03", "NSF,2026-06-01T08:00:00Z"],
        "",
      ),
      (
        [
          "R01,2026-06-03T10:00:00Z",
          "r01,2026-06-03",
          "R08,2026-06-03",
          "R09,2026-06-03T10:00:00Z",
          "R10,2026-06-03",
        ],
        "b70 b71",
      ),
    )
    firsts = List.filled_by(returns.size, index => passed("a{70 + index}", 70 + index))
    write_records([batch_at("2026-06-01T09:00:00Z", firsts)])
    key_in_from_70(returns)
    for serial in 70..70 + returns.size { scan("b{serial}", serial) }

    count = passed_again.words().count()
    counts = "read={returns.size} passed={count} flagged={returns.size - count} rejected=0"
    expect run_once(century) == CommandResult { stderr: "info: batch done batch=2 {counts}\n" }
    expect names_in("out/passed")
      == "{firsts.map(each => each.file).join(" ")} {passed_again}".trim()
  })
}

test "a day that doesn't exist, a date with slashes and a time with no zone are skipped"
    with scenarios {
  in_office(() => {
    serials = [70, 71, 72, 73]
    write_records([
      batch_at("2026-06-01T09:00:00Z", serials.map(serial => passed("a{serial}", serial))),
      batch_at("2026-07-05T09:00:00Z", serials.map(serial => flagged("b{serial}", serial))),
    ])
    key_in_from_70([
      "NSF,2026-06-31", "NSF,06/03/2026", "NSF,2026-06-03T10:00:00", "NSF,2026-06-30",
    ])
    expect open_list(century) == ["b70 1 no", "b71 1 no", "b72 1 no", "b73 1 yes"]
    expect run_form("--list-open {century}").stderr.count("skipped a return") == 3
  })
}

test "a saved item is payable by a date, to the edges of its day" with scenarios {
  in_office(() => {
    write_records([
      batch_at("2026-06-01T23:59:59Z", [passed("a70", 70), passed("a72", 72), passed("a73", 73)]),
      batch_at("2026-06-02T00:00:00Z", [passed("a71", 71)]),
      batch_at("2026-06-04T23:59:59Z", [
        flagged("b70", 70),
        flagged("b71", 71),
        flagged("b72", 72),
      ]),
      batch_at("2026-06-05T00:00:00Z", [flagged("b73", 73)]),
    ])
    key_in_from_70(["R01,2026-06-01", "R01,2026-06-01", "R01,2026-06-05", "R01,2026-06-05"])
    expect open_list(century) == ["b70 1 yes", "b71 1 no", "b72 1 no", "b73 1 yes"]

    (b72, b73) = (item("b72"), item("b73"))
    expect_denied("no return", () => run_form("--pay {b72} --by 'desk 1' {century}"))
    expect run_form("--pay {b73} --by 'desk 1' {century}")
      == CommandResult { stdout: "paid {b73}\n" }
  })
}

test "a dated return that's keyed twice allows one more payment" with scenarios {
  in_office(() => {
    present("a")
    move_clock(24h)
    today = time.date(Clock.now())
    for returned_at in ["{today}", each("{today}", time.format(Clock.now()))] {
      key_in_return(70, returned_at)
    }

    for name in ["b", "c"] { present(name) }
    expect names_in("out/passed") == "a b"
    expect_denied("no return", () => pay(item("c")))
  })
}

test "a third payment needs a row of another day, or two rows with times" with scenarios {
  in_office(() => {
    // Each check has been paid twice, but for 76.
    serials = [70, 71, 72, 73, 74, 75, 76]
    write_records([
      batch_at("2026-06-01T09:00:00Z", serials.map(serial => passed("a", serial))),
      batch_at("2026-06-05T09:00:00Z", serials[..6].map(serial => passed("b", serial))),
      batch_at("2026-06-08T09:00:00Z", serials.map(serial => flagged("c{serial}", serial))),
    ])
    for (serial, reason, returned_at) in [
      (70, "NSF", "2026-06-05"),
      (70, "R01", "2026-06-05"),
      (71, "NSF", "2026-06-05"),
      (71, "NSF", "2026-06-05T08:00:00Z"),
      (72, "NSF", "2026-06-05"),
      (72, "NSF", "2026-06-05T15:00:00Z"),
      (73, "NSF", "2026-06-04T23:30:00-05:00"),
      (73, "NSF", "2026-06-05"),
      (74, "NSF", "2026-06-04"),
      (74, "NSF", "2026-06-05"),
      (75, "NSF", "2026-06-05T08:00:00Z"),
      (75, "NSF", "2026-06-05"),
      (75, "NSF", "2026-06-05T15:00:00Z"),
      (76, "NSF", "2026-06-01"),
      (76, "NSF", "2026-06-01T08:00:00Z"),
    ] {
      key_in_return(serial, returned_at, reason)
    }

    expect open_list(century)
      == ["c70 2 no", "c71 2 no", "c72 2 no", "c73 2 no", "c74 2 yes", "c75 2 yes", "c76 1 yes"]
    for serial in 70..=76 { scan("d{serial}", serial) }
    expect run_once(century).stderr.contains("read=7 passed=3 flagged=4 rejected=0")
    expect names_in("out/passed") == "a b d74 d75 d76"
  })
}

test "a clerk can't use a date before its day, even if the clock has been put back" with scenarios {
  in_office(() => {
    present("a")
    move_clock(24h * 3)
    present("b")
    key_in_return(70, "{time.date(Clock.now())}", "R01")
    move_clock(-24h)
    expect open_list() == ["b 1 no"]
    expect_denied("no return", () => pay(item("b")))
    move_clock(24h)
    expect open_list() == ["b 1 yes"] and pay(item("b")).exit_code == 0
  })
}

test "clerks and a watch that act at once use one date once" with scenarios {
  set_time_limit(120s)
  in_office(() => {
    for name in ["a", "b", "c"] { present(name) }
    today = time.date(Clock.now())
    key_in_return(70, "{today}", "R01")
    _ = start_command(office.arguments)
    wait(5s)

    for name in ["d", "e"] { scan(name, 70) }
    wait(each(900ms, 1s, 1100ms, 3s))
    items = [item("b"), item("c")]
    _ = simulate(only: [], () => tasks.map_index(2, at => pay(items[at])))
    wait(5s)
    scan("f", 70)
    wait(5s)

    expect paths_in("out/passed").size == 2 and time.date(Clock.now()) == today
    expect open_list().map(row => copy row[2..]) == List.filled(4, "2 no")
  })
}

test "a check returned for insufficient funds passes twice more" with scenarios {
  in_office(() => {
    for name in ["a", "b", "c", "d"] {
      scan("{name}70", 70)
      scan("{name}71", 71)
      _ = run_once()
      send_back(70)
      send_back(71, "stop payment")
    }

    expect names_in("out/passed") == "a70 a71 b70 c70"
    expect names_in("out/flagged") == "b71 c71 d70 d71"
  })
}
