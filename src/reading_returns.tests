// These tests run the real main on a returns file that's missing, half written or badly formed.
import server/scenarios { write_file }
import ./office { in_office, names_in, open_list, run_once, scan }
import ./saved_records { batch_at, century, flagged, passed, write_records }

test "a last return that may be cut in its offset or its reason waits for its line ending"
    with scenarios {
  in_office(() => {
    write_records([
      batch_at("2026-06-01T09:00:00Z", [passed("a70", 70), passed("a71", 71)]),
      batch_at("2026-06-05T09:00:00Z", [flagged("b70", 70), flagged("b71", 71)]),
    ])
    (names, cells, rest) = each(
      ("reason,returned_at", "NSF,2026-06-01T14:15:00+05", ":30"),
      ("returned_at,reason", "2026-06-03T10:00:00Z,NSF", " fee refund"),
    )
    rows = [71, 70].map(serial => "{office.check_cells(serial)},{cells}").join("\n")
    write_file("returns.csv", "routing,account,serial,amount,{names}\n{rows}")
    expect open_list(century) == ["b70 1 no", "b71 1 yes"]

    scan("c70", 70)
    expect run_once(century).stderr.contains("skipped a return")
    expect names_in("out/passed") == "a70 a71"

    was_whole = each(true, false)
    office.key_in(if was_whole { "\n" } else { "{rest}\n" })
    expect open_list(century)[0] == if was_whole { "b70 1 yes" } else { "b70 1 no" }
  })
}
