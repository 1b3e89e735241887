// These tests run the real main, and read the reports that its batches leave.
import server/scenarios { write_file }
import ./office { column, image, in_office, names_in, paths_in, run_once, scan }

test "the reports list each batch, and lead to the images" with scenarios {
  in_office(() => {
    scan("a", 70)
    _ = run_once()
    expect names_in("out/reports") == "batches.csv"

    scan("b", 70)
    scan("c", 71)
    write_file("in/d", image(70, routing: "021000022"))
    _ = run_once()
    expect column("batches", "read") == ["1", "3"] and column("batches", "flagged") == ["0", "1"]
    expect column("review", "status") == ["passed earlier", "REVIEW"]
    expect column("review", "file").map(file => "out/{file}")
      == [paths_in("out/passed")[0], paths_in("out/flagged")[0]]
    expect column("rejected", "reason") == ["the routing number fails its check digit"]
    expect column("rejected", "file").map(file => "out/{file}") == paths_in("out/rejected")
  })
}

test "the rejected list says what's wrong with each file" with scenarios {
  in_office(() => {
    (contents, reason) = each(
      ("junk", "no blank line ends the header"),
      (image(70).replace("serial", "number"), "the header has no serial"),
      ("serial: 71\n{image(70)}", "the header has more than one serial"),
      (image(70).replace("950.00", "950"), "the amount isn't in dollars and cents"),
    )
    write_file("in/a", contents)
    _ = run_once()
    expect column("rejected", "reason") == [reason]
  })
}
