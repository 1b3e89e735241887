// These tests run the real main on a simulated machine.
import server/scenarios { CommandResult, main_host, remove_file, run_command, write_file }
import ./office { image, no_returns, run_once, scan }

fn in_office(scene: fn()) {
  scenarios.run(main, autostart: false, () => {
    office.set_up()
    scene()
  })
}

test "a batch's counts are logged" with scenarios {
  in_office(() => {
    for name in ["a", "b", "c"] { scan(name, 70) }
    scan("d", 71)
    for name in ["e", "f"] { write_file("in/{name}", image(70, routing: "021000022")) }
    write_file("in/empty", "")
    expect run_once("--workers {each(1, 4)}")
      == CommandResult { stderr: "info: batch done batch=1 read=7 passed=2 flagged=2 rejected=3\n" }
  })
}

test "an empty folder makes no batch" with scenarios {
  in_office(() => expect run_once() == CommandResult {})
}

test "a bad line in the returns file is named" with scenarios {
  in_office(() => {
    write_file("returns.csv", "{no_returns}oops\n")
    expect run_once().stderr
      == "warn: skipped a return problem=\"it has 1 cell, and not 6\" line=2\n"
  })
}

test "nothing is compared without the returns file" with scenarios {
  in_office(() => {
    scan("a", 70)
    remove_file("returns.csv")
    expect run_once() == CommandResult {
      exit_code: 1,
      stderr: "checkwatch: \"returns.csv\": no such file or folder\n",
    }
  })
}

test "a wrong command line exits with 2" with scenarios {
  in_office(() => {
    expect run_command("in").exit_code == 2
    expect run_once("--workers 0").exit_code == 2
  })
}
