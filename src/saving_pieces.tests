// What's saved while there's a box or a piece, and what isn't.
import tasks
import server/scenarios { main_host, read_file_bytes }
import ./main
import ./motif { box_motif, draw_motif }
import ./running { WayOut, leave, press, quit, screen, start, wait_for_save }
import ./typing { escape, far_down, far_right, right }

test "a box or a piece leaves the file alone, however the program ends" with scenarios {
  way = each(WayOut.all)
  (keys, title, first_row) = each(
    ("m{far_right}", "Move", "· · · · · · · · · ·▕● ●/·▕· "),
    ("y{far_right}", "Copy", "● ●/· · · · · · · ·▕● ●/·▕· "),
    ("", "Box", "▕● ●/·▕· · "),
  )

  scenarios.run(main.main, autostart: false, () => {
    expect quit(start("a.stitch", " 0 stitches"), "{draw_motif}q") == 0
    saved = read_file_bytes("a.stitch")

    program = start("a.stitch", " 4 stitches")
    press(program, "{box_motif}{keys}\r", "{title}, 3 by 2")
    wait_for_save()
    expect screen(program).lines()[1].trim().starts_with(first_row)
    leave(program, way)
    expect program.wait_for_exit(5s) == way.exit_code
    expect read_file_bytes("a.stitch") == saved
    expect quit(start("a.stitch", " 4 stitches"), "q") == 0
  })
}

test "a save while a move floats has the stitches where they were" with scenarios {
  scenarios.run(main.main, autostart: false, () => {
    expect quit(start("a.stitch", " 0 stitches"), "{draw_motif}q") == 0
    expect quit(start("b.stitch", " 0 stitches"), "{draw_motif}{box_motif}m{far_right}\rq") == 0
    expect read_file_bytes("b.stitch") == read_file_bytes("a.stitch")
  })
}

test "Y leaves the file alone, and the last copy isn't saved with the chart" with scenarios {
  scenarios.run(main.main, autostart: false, () => {
    program = start("a.stitch", " 0 stitches")
    press(program, "{draw_motif}{box_motif}y", "Copy, 3 by 2")
    press(program, escape, "Space stitch")
    saved = read_file_bytes("a.stitch")
    press(program, "{far_right}{far_down}Y", "Copy, 3 by 2")
    wait_for_save()
    expect quit(program, "q") == 0 and read_file_bytes("a.stitch") == saved

    reopened = start("a.stitch", " 4 stitches")
    press(reopened, "Y", "Nothing has been copied")
    expect quit(reopened, "q") == 0
  })
}

test "under a piece, a change is saved at once, so that no arrow has to wait for it"
    with scenarios {
  (keys, expected) = each(("", " 1 stitch"), ("{right} ", " 2 stitches"), ("u", " 0 stitches"))
  scenarios.run(main.main, autostart: false, () => {
    program = start("a.stitch", " 0 stitches")
    press(program, " vy{keys}", expected)
    _ = tasks.sleep(100ms)
    program.signal(:kill)
    expect quit(start("a.stitch", expected), "q") == 0
  })
}

test "a save that fails under a piece says so, and is tried again" with scenarios {
  scenarios.run(main.main, autostart: false, () => {
    program = start("a.stitch", " 0 stitches")
    main_host().edit_disk(disk => disk.free_bytes = 0)
    press(program, " vy{right} ", "Not saved")
    main_host().edit_disk(disk => disk.free_bytes = 1 << 30)
    press(program, "", "Space put down")
    program.signal(:kill)
    expect quit(start("a.stitch", " 2 stitches"), "q") == 0
  })
}
