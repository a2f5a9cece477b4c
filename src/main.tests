// Starting the program. The other tests that run all of it are in saving.tests, ending.tests,
// printing.tests, lost_letters.tests and saving_pieces.tests.
import server/scenarios { read_file, write_file }
import ./running { quit, start }

test "a file that isn't a chart is left alone" with scenarios {
  scenarios.run(main, autostart: false, () => {
    write_file("a.stitch", "eggs, milk")
    expect quit(start("a.stitch", "isn't a chart"), "") == 1
    expect read_file("a.stitch") == "eggs, milk"
  })
}

test "it says so if there's no terminal" with scenarios {
  scenarios.run(main, autostart: false, () => {
    result = scenarios.run_command("a.stitch")
    expect result.exit_code == 1 and result.stderr.contains("can't use the terminal")
  })
}
