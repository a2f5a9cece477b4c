// Starting the program, and a first design. The other tests that run all of it are in saving.tests,
// ending.tests, printing.tests, lost_letters.tests and saving_pieces.tests.
import server/scenarios { read_file, write_file }
import ./running { press, quit, screen, start }
import ./typing { right }

test "the example in README.md runs as shown" with scenarios {
  scenarios.run(main, autostart: false, () => {
    program = start("roses.stitch", "40 × 60, 0 stitches")
    press(program, "f", "2,400 stitches")
    press(program, "a335\r ", "DMC 335 Rose")
    press(program, "l", "Lone stitch 1 of 1")
    expect screen(program).contains("DMC 321 Red")
    press(program, "\r", "No lone stitches")
    press(program, "b {right}{right} ", "2,402 stitches")
    press(program, "p", "Printed 5 pages")
    expect read_file("roses.stitch.pdf") is not none and quit(program, "q") == 0
    expect quit(start("roses.stitch", "2,402 stitches"), "q") == 0
  })
}

test "a file that isn't a chart is left alone" with scenarios {
  scenarios.run(main, autostart: false, () => {
    write_file("a.stitch", "eggs, milk")
    expect quit(start("a.stitch", "isn't a chart"), "") == 1
    expect read_file("a.stitch") == "eggs, milk"
  })
}

test "it says so if there's no terminal" with scenarios {
  scenarios.run(main, autostart: false, () => {
    result = scenarios.run_command("a.stitch")
    expect result.exit_code == 1 and result.stderr.contains("can't use the terminal")
  })
}
