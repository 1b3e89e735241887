// These tests run the real main, and send a scan again while it's at work.
import server/scenarios { main_host, read_file, start_command, wait }
import ./main
import ./office { image, names_in, paths_in, scan }

fn in_office(scene: fn()) {
  scenarios.run(main.main, autostart: false, () => {
    office.set_up()
    scene()
  })
}

// The scanner opens the file anew, and writes the first 20 bytes.
fn begin_again(name: Str, serial: Int) -> io.File {
  main_host().run_function(() => {
    {
      var file = io.open_to_write("in/{name}")
      file.resize(0)
      file.add(image(serial)[..20])
      file
    } catch e {
      panic("not begun: {e}")
    }
  })
}

fn write_rest(take file: io.File, serial: Int) {
  main_host().run_function(() => file.add(image(serial)[20..]) catch e { panic("not added: {e}") })
}

test "a scan that's sent again while the watch waits for its turn waits until it's whole"
    with scenarios {
  in_office(() => {
    _ = start_command(office.arguments)
    wait(5s)
    file = office.during_another_turn(() => {
      scan("a", 70)
      wait(2s)
      begin_again("a", 70)
    })

    wait(3s)
    expect names_in("in") == "a" and names_in("out/rejected") == ""
    write_rest(file, 70)
    wait(3s)
    expect paths_in("out/passed").map(path => read_file(path)) == [image(70)]
  })
}
