// These tests run the real main while the window moves, and while the clock is wrong.
import time
import server/scenarios { move_clock, remove_file, start_command, wait }
import ./office {
  expect_denied, in_office, item, key_in_return, names_in, open_list, paths_in, pay, present,
  present_before_return, run_form, run_once, scan, scan_and_wait, send_back, while_watching,
}
import ./saved_records { batch_at, flagged, passed, write_records }

test "a payment uses up its return, even if the clock has been put back" with scenarios {
  in_office(() => {
    present("a")
    move_clock(24h * 3)
    present_before_return("b c")
    move_clock(24h * -2)
    expect pay(item("b")).exit_code == 0

    // The day that the clock showed has now left the window.
    move_clock(24h * 181)
    expect_denied("no return", () => pay(item("c")))
  })
}

test "payments from after the clock was put back count while their check is in the window"
    with scenarios {
  in_office(() => {
    present("a")
    move_clock(24h * 9)
    present("b")
    for (name, days) in [("c", -6), ("d", 3)] {
      move_clock(24h * days)
      send_back(70, pause: 1s)
      present(name)
    }

    move_clock(24h * 182)
    expect open_list() == ["b 3 no"]
    expect_denied("three times", () => pay(item("b")))
    present("e")
    expect names_in("out/passed") == "a c d"
  })
}

test "records that were written while the clock was put back keep all three payments"
    with scenarios {
  in_office(() => {
    write_records([
      batch_at("1982-06-01T09:00:00Z", [passed("a", 70)]),
      batch_at("1994-06-01T09:00:00Z", [flagged("b", 70)]),
      batch_at("1983-06-01T09:00:00Z", [passed("c", 70)]),
      batch_at("1984-06-01T09:00:00Z", [passed("d", 70)]),
    ])
    for year in [1983, 1984] { key_in_return(70, "{year}-05-28T12:00:00Z") }
    window = "--retention-days 14600"
    expect open_list(window) == ["b 3 no"]
    expect_denied("three times", () => run_form("--pay {item("b")} --by 'desk 1' {window}"))
  })
}

test "a check is forgotten once it has gone unseen for the whole window" with scenarios {
  in_office(() => {
    (option, window) = each(("", 24h * 180), ("--retention-days 2", 48h))
    for (name, pause) in [("a", window - 1m), ("b", window - 1m), ("c", window + 1m), ("d", 0s)] {
      scan(name, 70)
      _ = run_once(option)
      move_clock(pause)
    }

    expect names_in("out/passed") == "a d" and names_in("out/flagged") == "b c"
  })
}

test "the window moves while the command runs" with scenarios {
  while_watching(_ => {
    scan_and_wait("a", 70)
    move_clock(24h * 181)
    scan_and_wait("b", 70)
    expect names_in("out/passed") == "a b"
  })
}

test "a clock that was wrong for a while doesn't erase the history" with scenarios {
  while_watching(_ => {
    scan_and_wait("a", 70)
    move_clock(24h * 1000)
    scan_and_wait("b", 71)
    move_clock(24h * -1000)
    scan_and_wait("c", 70)
    scan_and_wait("d", 71)
    expect names_in("out/flagged") == "c d"
  })
}

test "records are replayed by number, even if the clock put their dates out of order"
    with scenarios {
  in_office(() => {
    for (name, jump) in [("a", 48h), ("b", -48h)] {
      scan(name, 70)
      _ = run_once()
      move_clock(jump)
    }

    send_back(70)
    for name in ["c", "d"] {
      scan(name, 70)
      expect run_once().exit_code == 0
    }

    expect names_in("out/passed") == "a c" and names_in("out/flagged") == "d b"
  })
}

const window_days = 6
const short_window = "--retention-days {window_days}"

// A copy comes in while the clock shows this day. They're all within one window.
type Day = Int where 0 <= it <= 5
type Visit = copied(Day) | returned_first(Day) | paid_by_clerk(Day)
type Visits = List<Visit> where it.size <= 5

// Who compares the copies, and whether a clerk archives each file as soon as its own date is old.
type Habit = single_runs | one_watch | hasty_archiving

fn compare(name: Str, habit: Habit) {
  scan(name, 70)
  if habit is :one_watch { wait(3s) } else { expect run_once(short_window).exit_code == 0 }
}

test "however the clock has moved, a check that's in the window has all of its payments" (
  visits: Visits,
  last_day: Day,
  habit: Habit,
) with scenarios {
  set_time_limit(120s)
  in_office(() => {
    if habit is :one_watch { _ = start_command("{office.arguments} {short_window}") }
    wait(5s)
    compare("first", habit)

    // Few stories would have a flagged copy from a fast clock by chance.
    var today = 0, latest = 0
    for index, visit in [Visit.copied(3)] + visits {
      :copied(day) | :returned_first(day) | :paid_by_clerk(day) = visit
      move_clock(24h * (day - today))
      (today, latest) = (day, max(latest, day))
      row = office.return_keyed_late(70)
      if visit is :returned_first(_) { office.key_in(row) }
      compare("copy{index}", habit)
      if visit is :paid_by_clerk(_) {
        office.key_in(row)
        _ = run_form("--pay {item("copy{index}")} --by Ann {short_window}")
      }
    }

    // The window's start then passes the visits, a day at a time.
    payments = paths_in("out/passed").size
    move_clock(24h * (window_days - today) + 1h)
    for _ in 0..=last_day {
      if habit is :hasty_archiving {
        start = "out/journal/{time.date(Clock.now() - 24h * window_days)}"
        for path in paths_in("out/journal").filter(each => each < start) { remove_file(path) }
        if run_form("--list-open {short_window}").stderr.contains("no record of batch") { return }
      } else {
        office.archive_for(window_days)
      }

      expect open_list(short_window).all(row => row.ends_with(" {payments} no"))
      move_clock(24h)
    }

    move_clock(-24h)
    compare("last", habit)
    is_remembered = latest > last_day
    expect paths_in("out/passed").size == payments + if is_remembered { 0 } else { 1 }
  })
}
