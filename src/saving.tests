// The chart is saved as she works, and a save that fails loses nothing.
import server/scenarios {
  main_host, read_file, read_file_bytes, remove_file, start_command, write_file,
}
import ./main
import ./running { press, quit, screen, start, wait_for_save }
import ./typing { right }

test "a kill loses only the last two seconds" with scenarios {
  scenarios.run(main.main, autostart: false, () => {
    first = start("a.stitch", " 0 stitches")
    press(first, "f", "2,400 stitches")
    wait_for_save()
    first.signal(:kill)
    expect quit(start("a.stitch", "2,400 stitches"), "q") == 0
  })
}

test "an undo, a redo or a new setup is saved too, after an earlier save" with scenarios {
  (keys, expected) =
    each(("u", " 1 stitch"), ("uu", " 0 stitches"), ("uur", " 1 stitch"), ("s!\r", "Sampler!"))
  scenarios.run(main.main, autostart: false, () => {
    first = start("a.stitch", " 0 stitches")
    press(first, " {right}f", "2,400 stitches")
    wait_for_save()
    press(first, keys, expected)
    expect quit(first, "q") == 0
    expect quit(start("a.stitch", expected), "q") == 0
  })
}

test "a power cut during a save leaves the old chart or the new" with scenarios {
  scenarios.run(main.main, autostart: false, () => {
    expect quit(start("a.stitch", " 0 stitches"), " q") == 0
    simulate(() => {
      second = start_command("a.stitch", has_terminal: true)
      second.type_text("{right}fq")
      _ = second.wait_for_exit(30s)
      second.signal(:kill)
    })

    third = start("a.stitch", "Sampler")
    expect screen(third).contains(" 1 stitch") or screen(third).contains("2,400 stitches")
    expect quit(third, "q") == 0
  })
}

test "when two copies edit one file, neither one's work is lost" with scenarios {
  scenarios.run(main.main, autostart: false, () => {
    write_file("rescued-1.stitch", "an earlier rescue")
    first = start("a.stitch", " 0 stitches")
    second = start("a.stitch", " 0 stitches")
    press(first, "f", "2,400 stitches")
    press(second, " ", " 1 stitch")
    expect quit(first, "q") == 0
    press(second, "q", "something else changed the file")
    expect quit(second, "Q") == 1

    expect quit(start("a.stitch", "2,400 stitches"), "q") == 0
    expect quit(start("rescued-2.stitch", " 1 stitch"), "q") == 0
    expect read_file("rescued-1.stitch") == "an earlier rescue"
  })
}

test "q doesn't quit while the disk is full, and the save is tried again" with scenarios {
  scenarios.run(main.main, autostart: false, () => {
    program = start("a.stitch", " 0 stitches")
    main_host().edit_disk(disk => disk.free_bytes = 0)
    press(program, " q", "Not saved")
    main_host().edit_disk(disk => disk.free_bytes = 1 << 30)
    press(program, "", "? help")
    expect read_file_bytes("a.stitch") is not none and quit(program, "q") == 0
  })
}

test "saving carries on after a save that failed once it had replaced the file" with scenarios {
  scenarios.run(main.main, autostart: false, () => {
    program = start("a.stitch", " 0 stitches")

    // The new file is synced and renamed, and then its folder can't be synced.
    main_host().edit_disk(disk => disk.syncs_before_failure = 1)
    press(program, " q", "Not saved")
    expect read_file_bytes("a.stitch") is not none
    main_host().edit_disk(disk => disk.syncs_before_failure = none)
    expect quit(program, "{right}fq") == 0
    expect quit(start("a.stitch", "2,400 stitches"), "q") == 0
  })
}

test "an untouched chart that p can't give a file is a failed save, and is tried again"
    with scenarios {
  scenarios.run(main.main, autostart: false, () => {
    program = start("c.stitch", " 0 stitches")
    main_host().edit_disk(disk => disk.free_bytes = 0)
    press(program, "p", "Not saved")
    expect quit(program, "q") is none
    main_host().edit_disk(disk => disk.free_bytes = 1 << 30)
    press(program, "", "? help")
    expect read_file_bytes("c.stitch") is not none and quit(program, "q") == 0
  })
}

test "a change that she has undone still counts, and p finds that its file has gone"
    with scenarios {
  scenarios.run(main.main, autostart: false, () => {
    program = start("c.stitch", " 0 stitches")
    program.type_text(" u")
    wait_for_save()
    remove_file("c.stitch")
    wait_for_save()
    expect not screen(program).contains("Not saved")

    press(program, "p", "Printed 4 pages")
    expect screen(program).contains("Not saved")
    expect main_host().edit_disk(disk => disk.files.keys()) == ["c.stitch.pdf"]
    expect quit(program, "Q") == 1
    expect quit(start("rescued-1.stitch", " 0 stitches"), "q") == 0
  })
}
