// Where p puts the PDF, and that it never takes a chart's place.
import file_details
import server/scenarios { main_host, read_file, write_file }
import ./main
import ./running { press, quit, screen, start }
import ./typing { right }

test "p prints to a PDF that's named after the chart, or where --pdf says" with scenarios {
  (arguments, name) = each(("a.stitch", "a.stitch.pdf"), ("a.stitch --pdf out", "out"))
  scenarios.run(main.main, autostart: false, () => {
    program = start(arguments, " 0 stitches")
    press(program, "fp", "Printed")
    expect read_file(name) is some(printed) and printed.contains("(2,400 stitches on this page.)")
    expect quit(program, "q") == 0
  })
}

test "a print that works doesn't hide that the save before it failed" with scenarios {
  scenarios.run(main.main, autostart: false, () => {
    program = start("missing/a.stitch", " 0 stitches")
    press(program, "fp", "Printed")
    expect screen(program).contains("Not saved")
    expect quit(program, "Q") == 1
  })
}

test "the PDF never replaces another chart, but does replace an earlier print" with scenarios {
  scenarios.run(main.main, autostart: false, () => {
    expect quit(start("b.stitch", " 0 stitches"), "fq") == 0
    mistaken = start("a.stitch --pdf b.stitch", " 0 stitches")
    press(mistaken, " p", "Not printed")
    expect quit(mistaken, "q") == 0

    write_file("b.stitch.pdf", each("", "%PDF-1.4 of an earlier print"))
    program = start("b.stitch", "2,400 stitches")
    press(program, "p", "Printed")
    expect read_file("b.stitch.pdf") is some(printed) and printed.contains("2,400 stitches")
    expect quit(program, "q") == 0
  })
}

test "the PDF never replaces the chart, even one that isn't saved yet" with scenarios {
  scenarios.run(main.main, autostart: false, () => {
    program = start("a.stitch --pdf ./a.stitch", " 0 stitches")
    press(program, "fp", "Not printed")
    expect quit(program, "q") == 0
    expect quit(start("a.stitch", "2,400 stitches"), "q") == 0
  })
}

test "the PDF doesn't take the name of a new chart that has no file yet" with scenarios {
  scenarios.run(main.main, autostart: false, () => {
    program = start("a.stitch --pdf ./a.stitch", " 0 stitches")
    press(program, "p", "Not printed")
    expect quit(program, "fq") == 0
    expect quit(start("a.stitch", "2,400 stitches"), "q") == 0
  })
}

fn link(at: Path, target: Path) {
  main_host().edit_disk(disk => with Fs, Disk, FileInfo, FileControl = edit disk {
    file_details.make_symlink(target, at) catch e { panic("{e}") }
  })
}

test "the PDF doesn't take the name of a new chart through a link" with scenarios {
  scenarios.run(main.main, autostart: false, () => {
    link("out.pdf", "a.stitch")
    program = start("a.stitch --pdf out.pdf", " 0 stitches")
    press(program, "p", "Not printed")
    expect quit(program, "fq") == 0
    expect quit(start("a.stitch", "2,400 stitches"), "q") == 0
  })
}

test "by whatever name the PDF leads to the chart, and new or not, it never takes its place"
    with scenarios {
  (chart_name, pdf_name) = (each("a.stitch", "first"), each("./a.stitch", "A.STITCH", "second"))
  (keys, is_reopened) = (each("", " "), each(false, true))
  scenarios.run(main.main, autostart: false, () => {
    main_host().edit_disk(disk => disk.ignores_case = true)
    link("first", "a.stitch")
    link("second", "first")
    if is_reopened { expect quit(start("a.stitch", " 0 stitches"), " uq") == 0 }
    program = start("{chart_name} --pdf {pdf_name}", " 0 stitches")
    press(program, "{keys}p", "Not printed: the PDF would replace a chart")
    expect quit(program, "{right}fq") == 0
    expect quit(start("a.stitch", "2,400 stitches"), "q") == 0
  })
}
