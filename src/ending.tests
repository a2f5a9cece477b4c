// However the program ends, a chart that she has changed is in its file or in a rescued copy.
import tasks
import server/scenarios { main_host, read_file, read_file_bytes, remove_file, write_file }
import ./chart_file
import ./main
import ./running {
  GentleWayOut, gentle_ways_out, leave, press, quit, saved_after, screen, start, wait_for_save,
}
import ./typing { right }

test "a chart is saved however the program is stopped, and opens again" with scenarios {
  way = each(gentle_ways_out())
  scenarios.run(main.main, autostart: false, () => {
    first = start("a.stitch", " 0 stitches")
    press(first, "f", "2,400 stitches")
    leave(first, way)
    expect first.wait_for_exit(5s) == way.exit_code

    // This leaves the alternate screen, and so puts the terminal back.
    if way is not :hang_up { expect first.terminal_output().contains("\x1b[?1049l") }
    expect quit(start("a.stitch", "2,400 stitches"), "q") == 0
  })
}

test "q needs no room on the disk for a chart that's in its file" with scenarios {
  scenarios.run(main.main, autostart: false, () => {
    program = start("c.stitch", " 0 stitches")
    press(program, "f", "2,400 stitches")
    wait_for_save()
    main_host().edit_disk(disk => disk.free_bytes = 0)
    expect quit(program, "q") == 0
  })
}

test "q waits for a file that was moved away, unless she has changed nothing" with scenarios {
  scenarios.run(main.main, autostart: false, () => {
    program = start("c.stitch", " 0 stitches")
    press(program, "f", "2,400 stitches")
    wait_for_save()
    saved = read_file_bytes("c.stitch") else panic("it wasn't saved")
    remove_file("c.stitch")
    expect quit(program, "q") is none and screen(program).contains("Not saved")
    write_file("c.stitch", saved)
    expect quit(program, "q") == 0

    reopened = start("c.stitch", "2,400 stitches")
    press(reopened, right, "Column 2")
    remove_file("c.stitch")
    expect quit(reopened, "q") == 0
    expect read_file_bytes("c.stitch") is none and read_file_bytes("rescued-1.stitch") is none
  })
}

test "Q doesn't quit without the copy that it promised" with scenarios {
  scenarios.run(main.main, autostart: false, () => {
    program = start("a.stitch", " 0 stitches")
    write_file("a.stitch", "somebody else's")
    press(program, "fq", "Q quits and keeps a copy")
    main_host().edit_disk(disk => disk.denied = ["rescued-1.stitch"])
    expect quit(program, "Q") is none
    expect screen(program).contains("No copy could be kept")

    main_host().edit_disk(disk => disk.denied = [])
    expect quit(program, "Q") == 1
    expect quit(start("rescued-1.stitch", "2,400 stitches"), "q") == 0
    expect read_file_bytes("rescued-2.stitch") is none
  })
}

test "a chart whose file was replaced after its last save is rescued" with scenarios {
  way = each(gentle_ways_out())
  scenarios.run(main.main, autostart: false, () => {
    other = saved_after(" ")
    program = start("c.stitch", " 0 stitches")
    press(program, "f", "2,400 stitches")
    wait_for_save()
    write_file("c.stitch", other)
    leave(program, way)
    if way is :q {
      expect program.wait_for_exit(5s) is none
      expect screen(program).contains("something else changed the file")
      leave(program, :capital_q)
    }

    expect program.wait_for_exit(5s) is some(code) and code != 0
    if way is :q | :capital_q | :control_c { expect program.exit_code() == 1 }
    expect program.terminal_output().contains("rescued-1.stitch")
    expect read_file_bytes("c.stitch") == other
    expect quit(start("rescued-1.stitch", "2,400 stitches"), "q") == 0
  })
}

// What she, or something else on her machine, may do while the chart is open.
type Happening = stitch | undo | print | pause | remove | empty | replace | put_back
type Happenings = List<Happening> where it.size <= 6

test "whatever has happened to its file, a chart that she changed is kept" (
  happenings: Happenings,
  way: GentleWayOut,
) with scenarios {
  // Happenings at random seldom leave time for a change to be saved, so these lead up to that.
  opening: List<Happening> = each([:stitch, :pause], [:stitch, :undo, :print], [])
  scenarios.run(main.main, autostart: false, () => {
    other = saved_after("f")
    write_file("c.stitch", saved_after("/ "))
    program = start("c.stitch", " 1 stitch")
    var hers = typing.new_chart(), taken = other
    _ = hers.press("/ x")
    var opened = copy hers.chart(), has_changed = false
    for happening in opening + happenings {
      if happening is :remove | :empty | :replace { taken = read_file_bytes("c.stitch") else taken }
      match happening {
        :undo if hers.chart() == opened => program.type_text("u")
        :stitch | :undo => {
          keys = if happening is :undo { "u" } else { "{right} " }
          _ = hers.press(keys)
          press(program, keys, " {hers.chart().by_place.size} stitch")
          has_changed = true
        }
        :print => program.type_text("p")
        :pause => wait_for_save()
        :remove => if read_file_bytes("c.stitch") is not none { remove_file("c.stitch") }
        :empty => write_file("c.stitch", "")
        :replace => write_file("c.stitch", other)
        :put_back => write_file("c.stitch", taken)
      }

      _ = tasks.sleep(10ms)
    }

    (before, kept) = (read_file_bytes("c.stitch"), chart_file.encode(hers.chart()))
    leave(program, way)
    is_refused = program.wait_for_exit(1s) is none
    if is_refused {
      expect screen(program).contains("Not saved") and quit(program, "Q") == 1
    }

    (after, rescued) = (read_file_bytes("c.stitch"), read_file_bytes("rescued-1.stitch"))
    expect is_refused == (way is :q and rescued is not none)
    if not has_changed {
      expect after == before and rescued is none
    } else if before is none or before == other or before == List<u8>() {
      expect after == before and rescued == kept
    } else {
      expect (after == kept and rescued is none) or (after == before and rescued == kept)
    }
  })
}

type Ways = List<(Gap, GentleWayOut)> where it.size <= 4

table Gap | length: Duration {
  at_once | 0s
  quickly | 100ms
  soon    | 300ms
}

test "once it's ending, no other way out stops the save or the rescue" (
  first: GentleWayOut,
  more: Ways,
) with scenarios {
  (is_emptied, busy_with) = (each(false, true), each("", "p"))
  scenarios.run(main.main, autostart: false, () => {
    kept = saved_after("f")
    program = start("c.stitch", " 0 stitches")
    if is_emptied { write_file("c.stitch", "") }
    press(program, "f", "2,400 stitches")

    // This makes a small chart as slow to save or print as a large one.
    scenarios.set_disk_fault(:slow(1s))
    program.type_text(busy_with)
    _ = tasks.sleep(500ms)
    leave(program, if is_emptied and first is :q { :capital_q } else { first })
    for (gap, way) in more {
      _ = tasks.sleep(gap.length)
      leave(program, way)
    }

    expect program.wait_for_exit(5m) is not none
    names = main_host()
      .edit_disk(disk => disk.files.keys())
      .sorted()
      .filter(name => name != "c.stitch.pdf")
    if is_emptied {
      expect read_file_bytes("rescued-1.stitch") == kept and read_file("c.stitch") == ""
      expect names == ["c.stitch", "rescued-1.stitch"]
      expect program.terminal_output().contains("it's in rescued-1.stitch")
    } else {
      expect read_file_bytes("c.stitch") == kept and names == ["c.stitch"]
    }
  })
}
