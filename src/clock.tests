// These tests run the real main while the window moves, and while the clock is wrong.
import server/scenarios { move_clock }
import ./office {
  expect_denied, in_office, item, key_in_return, names_in, open_list, pay, present,
  present_before_return, run_form, send_back,
}
import ./saved_records { batch_at, flagged, passed, write_records }

test "a payment uses up its return, even if the clock has been put back" with scenarios {
  in_office(() => {
    present("a")
    move_clock(24h * 3)
    present_before_return("b c")
    move_clock(24h * -2)
    expect pay(item("b")).exit_code == 0

    // The day that the clock showed has now left the window.
    move_clock(24h * 181)
    expect_denied("no return", () => pay(item("c")))
  })
}

test "payments from after the clock was put back count while their check is in the window"
    with scenarios {
  in_office(() => {
    present("a")
    move_clock(24h * 9)
    present("b")
    for (name, days) in [("c", -6), ("d", 3)] {
      move_clock(24h * days)
      send_back(70, pause: 1s)
      present(name)
    }

    move_clock(24h * 182)
    expect open_list() == ["b 3 no"]
    expect_denied("three times", () => pay(item("b")))
    present("e")
    expect names_in("out/passed") == "a c d"
  })
}

test "records that were written while the clock was put back keep all three payments"
    with scenarios {
  in_office(() => {
    write_records([
      batch_at("1982-06-01T09:00:00Z", [passed("a", 70)]),
      batch_at("1994-06-01T09:00:00Z", [flagged("b", 70)]),
      batch_at("1983-06-01T09:00:00Z", [passed("c", 70)]),
      batch_at("1984-06-01T09:00:00Z", [passed("d", 70)]),
    ])
    for year in [1983, 1984] { key_in_return(70, "{year}-05-28T12:00:00Z") }
    window = "--retention-days 14600"
    expect open_list(window) == ["b 3 no"]
    expect_denied("three times", () => run_form("--pay {item("b")} --by 'desk 1' {window}"))
  })
}
