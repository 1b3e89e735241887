// These tests run the real main, and crash a decision, signal it or race it with other commands.
import file_details
import io
import system
import tasks
import server/scenarios { CommandResult, power_loss, read_file, remove_file, start_command, wait }
import ./office {
  column, in_office, item, names_in, on_machine, open_list, paths_in, pay, present,
  present_before_return, refuse, run_form, run_once, scan,
}

// One check has passed, and there's one return for two flagged copies of it, b and c.
fn with_two_payable(scene: fn(Str, Str)) {
  in_office(() => {
    present("a")
    present_before_return("b c")
    scene(item("b"), item("c"))
  })
}

// Stands in for whatever pays the checks, which takes the images away. Returns their paths.
fn collect() -> List<Text> {
  paths = paths_in("out/passed")
  for path in paths { remove_file(path) }
  paths
}

type Sequel = run | same_decision | other_decision

// The decision is completed or never happened, and it lasts if it exited with 0.
fn expect_all_or_nothing(form: Str, done: Str) {
  with_two_payable((b, c) => {
    first = simulate(() => run_form("{form} {b} --by Ann"))
    if each(true, false) { power_loss() }

    sequel: Sequel = each(Sequel.all)
    match sequel {
      :run => expect run_once().exit_code == 0
      :same_decision => {
        again = run_form("{form} {b} --by Bo")
        expect again.exit_code == 0 or again.stderr.contains("already {done} by Ann")
      }
      :other_decision => expect refuse(c).exit_code == 0
    }

    power_loss()
    times = column("decisions", "item").count(path => path == b)
    expect times <= 1 and (times == 1 or (first.exit_code != 0 and sequel is not :same_decision))
    is_paid = times == 1 and form == "--pay"
    expect names_in("out/passed") == if is_paid { "a b" } else { "a" }
    expect names_in("out/flagged") == if is_paid { "c" } else { "b c" }
    expect open_list().has("b 1 yes") == (times == 0)

    present("d")
    expect names_in("out/passed") == if is_paid { "a b" } else { "a d" }
  })
}

test "whatever fails, a payment is made once or not at all" with scenarios {
  set_time_limit(120s)
  expect_all_or_nothing("--pay", "paid")
}

test "whatever fails, a refusal is made once or not at all" with scenarios {
  set_time_limit(120s)
  expect_all_or_nothing("--refuse", "refused")
}

test "whatever fails, and fails again in recovery, an image is handed over at one path"
    with scenarios {
  set_time_limit(120s)
  with_two_payable((b, c) => {
    var handed_over = Set.of(paths_in("out/passed"))
    simulate(
      () => for path in [b, c] {
        _ = pay(path)
        handed_over.extend(paths_in("out/passed"))
      }
    )

    power_loss()
    _ = pay(b)
    expect paths_in("out/passed").size == 2 and paths_in("out/flagged").size == 1
    expect Set.of(paths_in("out/passed")).has_all(handed_over)
    expect column("decisions", "file").map(file => "out/{file}") == paths_in("out/passed")[1..]
  })
}

test "whatever fails in a payment, a watch that's running doesn't use its return again"
    with scenarios {
  set_time_limit(120s)
  with_two_payable((b, _) => {
    watch = start_command(office.arguments)
    wait(5s)
    paid = simulate(() => pay(b))
    scan("d", 70)
    wait(3s)
    watch.signal(:kill)
    expect run_once().exit_code == 0

    is_paid = column("decisions", "item") == [b]
    expect is_paid or paid.exit_code != 0
    expect names_in("out/passed") == if is_paid { "a b" } else { "a d" }
  })
}

test "whatever fails in a batch, a clerk doesn't use its return again" with scenarios {
  set_time_limit(120s)
  with_two_payable((b, _) => {
    scan("d", 70)
    _ = simulate(() => run_once())
    paid = pay(b)
    power_loss()
    expect run_once().exit_code == 0
    expect paid.exit_code == 0 or paid.stderr.contains("no return")
    expect names_in("out/passed") == if paid.exit_code == 0 { "a b" } else { "a d" }
    expect column("batches", "read") == ["1", "2", "1"]
  })
}

test "an image that has been collected isn't handed over again when its payment is completed"
    with scenarios {
  with_two_payable((b, _) => {
    expect pay(b).exit_code == 0 and collect().size == 2
    office.move_file(paths_in("out/journal")[2], "out/pending.json")
    on_machine(() => io.remove_tree("out/flagged"))
    expect run_once() == CommandResult {}
    expect collect() == [] and column("decisions", "item") == [b]
  })
}

test "an image that a power cut left in both folders is only in passed/ once that's completed"
    with scenarios {
  with_two_payable((b, _) => {
    expect pay(b).exit_code == 0
    office.move_file(paths_in("out/journal")[2], "out/pending.json")
    (moved, original) = (system.any_path(paths_in("out/passed")[1]), system.any_path("out/{b}"))
    on_machine(() => file_details.make_hard_link(moved, original))

    expect run_once().exit_code == 0
    expect names_in("out/passed") == "a b" and names_in("out/flagged") == "c"
  })
}

test "a paid image survives a power cut, even if the scanner never synced it" with scenarios {
  in_office(() => {
    present("a")
    row = office.return_keyed_late(70)
    on_machine(() => io.save("in/b", office.image(70), durable: false))

    expect run_once().exit_code == 0
    office.key_in(row)
    expect pay(item("b")).exit_code == 0
    simulate(only: [], () => power_loss())
    expect read_file(paths_in("out/passed")[1]) == office.image(70)
  })
}

test "clerks and a watch that act at once use one return once, and decide an item once"
    with scenarios {
  set_time_limit(120s)
  with_two_payable((b, c) => {
    watch = start_command(office.arguments)
    wait(5s)

    // The watch takes a file up when it has been there for a second.
    scan("d", 70)
    wait(each(900ms, 1s, 1100ms))
    asked = [
      "--pay {b} --by A",
      "--pay {b} --by B",
      "--refuse {b} --by C",
      "--pay {c} --by D",
      "--list-open",
    ]
    results = simulate(only: [], () => tasks.map_index(asked.size, at => run_form(asked[at])))
    wait(1m)

    [first, second, refusal, sibling, listing] =
      results.map(each => each.exit_code == 0) else panic("there are five")
    expect listing and [first, second, refusal].count(is_made => is_made) == 1
    payee = if first or second { "b" } else if sibling { "c" } else { "d" }
    expect names_in("out/passed") == "a {payee}" and names_in("in") == ""
    expect column("decisions", "item").sorted() == if sibling { [b, c] } else { [b] }
    expect watch.exit_code() is none and run_once().stderr.contains("another run is using")
  })
}

test "wherever a payment is paused, another command comes wholly before it or after"
    with scenarios {
  set_time_limit(120s)
  with_two_payable((b, c) => {
    other = each("--pay {c} --by Bo", "--list-open")
    scenarios.check_concurrent(
      "--pay {b} --by Ann {office.shared_arguments}",
      "{other} {office.shared_arguments}",
      reads: ["--list-open {office.shared_arguments}"],
    )
  })
}

test "a decision waits its turn, and a signal then leaves the item open" with scenarios {
  with_two_payable((b, c) => {
    patient = office.during_another_turn(() => {
      [stopped, waiting] = [b, c].map(path => {
        start_command("--pay {path} --by Ann {office.shared_arguments}")
      }) else panic("there are two")

      wait(1m)
      stopped.signal(:term)
      expect stopped.wait_for_exit(1s) == 143 and waiting.exit_code() is none
      waiting
    })

    expect patient.wait_for_exit(1s) == 0 and open_list() == ["b 2 no"]
  })
}

test "a signal at any time leaves no payment half done, or untold" (delay_ms: u8) with scenarios {
  with_two_payable((b, _) => {
    process = start_command("--pay {b} --by Ann {office.shared_arguments}")
    wait(1ms * Int(delay_ms))
    process.signal(:term)
    _ = process.wait_for_exit(1m)

    is_told = process.stdout() == "paid {b}\n"
    expect names_in("out/passed") == if is_told { "a b" } else { "a" }
    expect open_list() == if is_told { ["c 2 no"] } else { ["b 1 yes", "c 1 yes"] }
  })
}
