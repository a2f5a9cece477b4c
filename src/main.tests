// These tests run the real main on a simulated machine.
import file_details
import tasks
import unicode
import server/scenarios {
  HostProcess, main_host, read_file, read_file_bytes, remove_file, start_command, write_file,
}
import ./motif { box_motif, draw_motif }
import ./paper { Leaf }
import ./running {
  GentleWayOut, WayOut, gentle_ways_out, leave, press, quit, saved_after, screen, start,
  wait_for_save,
}
import ./typing { clear, escape, far_down, far_right, right }

test "a chart is saved however the program is stopped, and opens again" with scenarios {
  way = each(gentle_ways_out())
  scenarios.run(main, autostart: false, () => {
    first = start("a.stitch", " 0 stitches")
    press(first, "f", "2,400 stitches")
    leave(first, way)
    expect first.wait_for_exit(5s) == way.exit_code

    // This leaves the alternate screen, and so puts the terminal back.
    if way is not :hang_up { expect first.terminal_output().contains("\x1b[?1049l") }
    expect quit(start("a.stitch", "2,400 stitches"), "q") == 0
  })
}

test "a kill loses only the last two seconds" with scenarios {
  scenarios.run(main, autostart: false, () => {
    first = start("a.stitch", " 0 stitches")
    press(first, "f", "2,400 stitches")
    wait_for_save()
    first.signal(:kill)
    expect quit(start("a.stitch", "2,400 stitches"), "q") == 0
  })
}

test "an undo, a redo or a new setup is saved too, after an earlier save" with scenarios {
  (keys, expected) =
    each(("u", " 1 stitch"), ("uu", " 0 stitches"), ("uur", " 1 stitch"), ("s!\r", "Sampler!"))
  scenarios.run(main, autostart: false, () => {
    first = start("a.stitch", " 0 stitches")
    press(first, " {right}f", "2,400 stitches")
    wait_for_save()
    press(first, keys, expected)
    expect quit(first, "q") == 0
    expect quit(start("a.stitch", expected), "q") == 0
  })
}

test "a power cut during a save leaves the old chart or the new" with scenarios {
  scenarios.run(main, autostart: false, () => {
    expect quit(start("a.stitch", " 0 stitches"), " q") == 0
    simulate(() => {
      second = start_command("a.stitch", has_terminal: true)
      second.type_text("{right}fq")
      _ = second.wait_for_exit(30s)
      second.signal(:kill)
    })

    third = start("a.stitch", "Sampler")
    expect screen(third).contains(" 1 stitch") or screen(third).contains("2,400 stitches")
    expect quit(third, "q") == 0
  })
}

test "when two copies edit one file, neither one's work is lost" with scenarios {
  scenarios.run(main, autostart: false, () => {
    write_file("rescued-1.stitch", "an earlier rescue")
    first = start("a.stitch", " 0 stitches")
    second = start("a.stitch", " 0 stitches")
    press(first, "f", "2,400 stitches")
    press(second, " ", " 1 stitch")
    expect quit(first, "q") == 0
    press(second, "q", "something else changed the file")
    expect quit(second, "Q") == 1

    expect quit(start("a.stitch", "2,400 stitches"), "q") == 0
    expect quit(start("rescued-2.stitch", " 1 stitch"), "q") == 0
    expect read_file("rescued-1.stitch") == "an earlier rescue"
  })
}

test "q doesn't quit while the disk is full, and the save is tried again" with scenarios {
  scenarios.run(main, autostart: false, () => {
    program = start("a.stitch", " 0 stitches")
    main_host().edit_disk(disk => disk.free_bytes = 0)
    press(program, " q", "Not saved")
    main_host().edit_disk(disk => disk.free_bytes = 1 << 30)
    press(program, "", "? help")
    expect read_file_bytes("a.stitch") is not none and quit(program, "q") == 0
  })
}

test "a file that isn't a chart is left alone" with scenarios {
  scenarios.run(main, autostart: false, () => {
    write_file("a.stitch", "eggs, milk")
    expect quit(start("a.stitch", "isn't a chart"), "") == 1
    expect read_file("a.stitch") == "eggs, milk"
  })
}

test "it says so if there's no terminal" with scenarios {
  scenarios.run(main, autostart: false, () => {
    result = scenarios.run_command("a.stitch")
    expect result.exit_code == 1 and result.stderr.contains("can't use the terminal")
  })
}

test "p prints to a PDF that's named after the chart, or where --pdf says" with scenarios {
  (arguments, name) = each(("a.stitch", "a.stitch.pdf"), ("a.stitch --pdf out", "out"))
  scenarios.run(main, autostart: false, () => {
    program = start(arguments, " 0 stitches")
    press(program, "fp", "Printed")
    expect read_file(name) is some(printed) and printed.contains("(2,400 stitches on this page.)")
    expect quit(program, "q") == 0
  })
}

test "the PDF never replaces the chart, even one that isn't saved yet" with scenarios {
  scenarios.run(main, autostart: false, () => {
    program = start("a.stitch --pdf ./a.stitch", " 0 stitches")
    press(program, "fp", "Not printed")
    expect quit(program, "q") == 0
    expect quit(start("a.stitch", "2,400 stitches"), "q") == 0
  })
}

test "the PDF doesn't take the name of a new chart that has no file yet" with scenarios {
  scenarios.run(main, autostart: false, () => {
    program = start("a.stitch --pdf ./a.stitch", " 0 stitches")
    press(program, "p", "Not printed")
    expect quit(program, "fq") == 0
    expect quit(start("a.stitch", "2,400 stitches"), "q") == 0
  })
}

test "the PDF never replaces another chart, but does replace an earlier print" with scenarios {
  scenarios.run(main, autostart: false, () => {
    expect quit(start("b.stitch", " 0 stitches"), "fq") == 0
    mistaken = start("a.stitch --pdf b.stitch", " 0 stitches")
    press(mistaken, " p", "Not printed")
    expect quit(mistaken, "q") == 0

    write_file("b.stitch.pdf", each("", "%PDF-1.4 of an earlier print"))
    program = start("b.stitch", "2,400 stitches")
    press(program, "p", "Printed")
    expect read_file("b.stitch.pdf") is some(printed) and printed.contains("2,400 stitches")
    expect quit(program, "q") == 0
  })
}

test "saving carries on after a save that failed once it had replaced the file" with scenarios {
  scenarios.run(main, autostart: false, () => {
    program = start("a.stitch", " 0 stitches")

    // The new file is synced and renamed, and then its folder can't be synced.
    main_host().edit_disk(disk => disk.syncs_before_failure = 1)
    press(program, " q", "Not saved")
    expect read_file_bytes("a.stitch") is not none
    main_host().edit_disk(disk => disk.syncs_before_failure = none)
    expect quit(program, "{right}fq") == 0
    expect quit(start("a.stitch", "2,400 stitches"), "q") == 0
  })
}

test "a print that works doesn't hide that the save before it failed" with scenarios {
  scenarios.run(main, autostart: false, () => {
    program = start("missing/a.stitch", " 0 stitches")
    press(program, "fp", "Printed")
    expect screen(program).contains("Not saved")
    expect quit(program, "Q") == 1
  })
}

test "Q doesn't quit without the copy that it promised" with scenarios {
  scenarios.run(main, autostart: false, () => {
    program = start("a.stitch", " 0 stitches")
    write_file("a.stitch", "somebody else's")
    press(program, "fq", "Q quits and keeps a copy")
    main_host().edit_disk(disk => disk.denied = ["rescued-1.stitch"])
    expect quit(program, "Q") is none
    expect screen(program).contains("No copy could be kept")

    main_host().edit_disk(disk => disk.denied = [])
    expect quit(program, "Q") == 1
    expect quit(start("rescued-1.stitch", "2,400 stitches"), "q") == 0
    expect read_file_bytes("rescued-2.stitch") is none
  })
}

fn link(at: Path, target: Path) {
  main_host().edit_disk(disk => with Fs, Disk, FileInfo, FileControl = edit disk {
    file_details.make_symlink(target, at) catch e { panic("{e}") }
  })
}

test "the PDF doesn't take the name of a new chart through a link" with scenarios {
  scenarios.run(main, autostart: false, () => {
    link("out.pdf", "a.stitch")
    program = start("a.stitch --pdf out.pdf", " 0 stitches")
    press(program, "p", "Not printed")
    expect quit(program, "fq") == 0
    expect quit(start("a.stitch", "2,400 stitches"), "q") == 0
  })
}

test "by whatever name the PDF leads to the chart, and new or not, it never takes its place"
    with scenarios {
  (chart_name, pdf_name) = (each("a.stitch", "first"), each("./a.stitch", "A.STITCH", "second"))
  (keys, is_reopened) = (each("", " "), each(false, true))
  scenarios.run(main, autostart: false, () => {
    main_host().edit_disk(disk => disk.ignores_case = true)
    link("first", "a.stitch")
    link("second", "first")
    if is_reopened { expect quit(start("a.stitch", " 0 stitches"), " uq") == 0 }
    program = start("{chart_name} --pdf {pdf_name}", " 0 stitches")
    press(program, "{keys}p", "Not printed: the PDF would replace a chart")
    expect quit(program, "{right}fq") == 0
    expect quit(start("a.stitch", "2,400 stitches"), "q") == 0
  })
}

// Starts a new chart, and makes one cross each of three threads that the PDF can't spell.
fn start_with_foreign_threads() -> HostProcess {
  program = start("a.stitch", " 0 stitches")
  for floss in [
    "Гамма 0042, Алый, #c8102e",
    "Киров 0042, Небо, #2040c0",
    "Ariadna 1507, Żółty, #ffdd00",
  ] {
    program.type_text("a{floss}\r {right}")
  }

  press(program, "", " 3 stitches")
  program
}

test "a print says where it lost letters, for as long as it says that it printed" with scenarios {
  scenarios.run(main, autostart: false, () => {
    program = start_with_foreign_threads()
    press(program, "p", "Printed 4 pages")
    expect screen(program).contains("Letters printed as ? in 3 threads (first: ГАММА 0042)")

    press(program, "s{clear}Łąka\rp", "as ? in the title and 3 threads (first: ГАММА 0042)")
    expect screen(program).contains("Printed 4 pages")
    press(program, right, "? help")
    expect not screen(program).contains("Printed") and not screen(program).contains("Letters")
    expect quit(program, "q") == 0
  })
}

test "accents, her own ? and a thread with no stitches bring no warning" with scenarios {
  scenarios.run(main, autostart: false, () => {
    program = start("a.stitch", " 0 stitches")
    press(program, "s{clear}Café Œuvre – why?\r aГамма 0042, Алый, #c8102e\rp", "Printed 4 pages")
    expect screen(program).contains("ГАММА 0042") and not screen(program).contains("Letters")
    expect quit(program, "q") == 0
  })
}

test "the print, its lost letters and a failed save are all on the screen together" with scenarios {
  scenarios.run(main, autostart: false, () => {
    program = start_with_foreign_threads()
    press(program, "s{clear}Łąka\r", "Łąka")
    wait_for_save()
    expect read_file_bytes("a.stitch") is not none
    write_file("a.stitch", "somebody else's")
    press(program, " p", "Printed 4 pages")
    expect screen(program).contains("as ? in the title and 3 threads (first: ГАММА 0042)")
    expect screen(program).contains("Not saved")
    expect quit(program, "Q") == 1
  })
}

test "a print that fails has lost no letters" with scenarios {
  scenarios.run(main, autostart: false, () => {
    program = start_with_foreign_threads()
    press(program, "p", "Letters printed as ?")
    main_host().edit_disk(disk => disk.denied = ["a.stitch.pdf"])
    press(program, "p", "Not printed")
    expect not screen(program).contains("Letters")
    expect quit(program, "q") == 0
  })
}

// The first ten can be printed as they are, but in a code µ becomes a Greek capital.
const letters: List<Str> = [
  "a",
  "?",
  "(",
  "~",
  "é",
  "ÿ",
  "Œ",
  "€",
  "–",
  "µ",
  "Ā",
  "ł",
  "Г",
  "№",
  "花",
  "e\u{301}",
]

type Letter = Int where 0 <= it < 16
type Word = List<Letter> where it.size <= 2
data Described { code: Word, name: Word, is_used: Bool }
type FewThreads = List<Described> where it.size <= 4

// The tag is how the test finds the text on paper.
fn tagged(tag: Str, word: Word) -> Text { "{tag}{word.map(letter => letters[letter]).join("")}" }

// Whether the paper shows that text anywhere with more question marks than she typed.
fn is_garbled(all: [Leaf], tag: Str, word: Word) -> Bool {
  all.any(
    leaf => leaf.label(tag) is some(found) and found.text.count("?") > tagged(tag, word).count("?")
  )
}

test "a print warns of just the title and the threads that have gained a ? on paper" (
  title: Word,
  threads: FewThreads,
) with scenarios {
  scenarios.run(main, autostart: false, () => {
    program = start("a.stitch", " 0 stitches")
    var keys = "s{clear}{tagged("#T", title)}\r"
    for at, thread in threads {
      keys.add("a{tagged("#C{at}", thread.code)}, {tagged("#N{at}", thread.name)}, #2040c0\r")
    }

    // She stitches them in the opposite order to the key's. Thread 1 is the new chart's own.
    for at, thread in reverse threads {
      if thread.is_used {
        keys.add("{at + 2}{["x", "/", "b"][at % 3]} {right} {right}")
      }
    }

    press(program, "{keys}p", "Printed")
    all = paper.leaves(read_file("a.stitch.pdf") else panic("there's no PDF"))

    // No other text can have lost a letter.
    expect all.all(
      leaf => leaf.labels.all(label => label.text.starts_with("#") or not label.text.contains("?"))
    )

    is_title_garbled = is_garbled(all, "#T", title)
    var codes = List<Text>()
    for at, thread in threads {
      if is_garbled(all, "#C{at}", thread.code) or is_garbled(all, "#N{at}", thread.name) {
        codes.push(unicode.upper(tagged("#C{at}", thread.code)))
      }
    }

    shown = screen(program)
    warning = shown.cut_text("Letters printed as ?").1 else ""
    expect warning.is_empty() == (not is_title_garbled and codes.is_empty())
    expect warning.contains("the title") == is_title_garbled
    expect warning.contains("thread") == not codes.is_empty()
    if codes.first() is some(first) {
      expect warning.contains(" {codes.size} thread") and warning.contains("{first})")
    }

    expect quit(program, "q") == 0
  })
}

test "a box or a piece leaves the file alone, however the program ends" with scenarios {
  way = each(WayOut.all)
  (keys, title, first_row) = each(
    ("m{far_right}", "Move", "· · · · · · · · · ·▕● ●/·▕· "),
    ("y{far_right}", "Copy", "● ●/· · · · · · · ·▕● ●/·▕· "),
    ("", "Box", "▕● ●/·▕· · "),
  )

  scenarios.run(main, autostart: false, () => {
    expect quit(start("a.stitch", " 0 stitches"), "{draw_motif}q") == 0
    saved = read_file_bytes("a.stitch")

    program = start("a.stitch", " 4 stitches")
    press(program, "{box_motif}{keys}\r", "{title}, 3 by 2")
    wait_for_save()
    expect screen(program).lines()[1].trim().starts_with(first_row)
    leave(program, way)
    expect program.wait_for_exit(5s) == way.exit_code
    expect read_file_bytes("a.stitch") == saved
    expect quit(start("a.stitch", " 4 stitches"), "q") == 0
  })
}

test "a save while a move floats has the stitches where they were" with scenarios {
  scenarios.run(main, autostart: false, () => {
    expect quit(start("a.stitch", " 0 stitches"), "{draw_motif}q") == 0
    expect quit(start("b.stitch", " 0 stitches"), "{draw_motif}{box_motif}m{far_right}\rq") == 0
    expect read_file_bytes("b.stitch") == read_file_bytes("a.stitch")
  })
}

test "under a piece, a change is saved at once, so that no arrow has to wait for it"
    with scenarios {
  (keys, expected) = each(("", " 1 stitch"), ("{right} ", " 2 stitches"), ("u", " 0 stitches"))
  scenarios.run(main, autostart: false, () => {
    program = start("a.stitch", " 0 stitches")
    press(program, " vy{keys}", expected)
    _ = tasks.sleep(100ms)
    program.signal(:kill)
    expect quit(start("a.stitch", expected), "q") == 0
  })
}

test "a save that fails under a piece says so, and is tried again" with scenarios {
  scenarios.run(main, autostart: false, () => {
    program = start("a.stitch", " 0 stitches")
    main_host().edit_disk(disk => disk.free_bytes = 0)
    press(program, " vy{right} ", "Not saved")
    main_host().edit_disk(disk => disk.free_bytes = 1 << 30)
    press(program, "", "Space put down")
    program.signal(:kill)
    expect quit(start("a.stitch", " 2 stitches"), "q") == 0
  })
}

test "Y leaves the file alone, and the last copy isn't saved with the chart" with scenarios {
  scenarios.run(main, autostart: false, () => {
    program = start("a.stitch", " 0 stitches")
    press(program, "{draw_motif}{box_motif}y", "Copy, 3 by 2")
    press(program, escape, "Space stitch")
    saved = read_file_bytes("a.stitch")
    press(program, "{far_right}{far_down}Y", "Copy, 3 by 2")
    wait_for_save()
    expect quit(program, "q") == 0 and read_file_bytes("a.stitch") == saved

    reopened = start("a.stitch", " 4 stitches")
    press(reopened, "Y", "Nothing has been copied")
    expect quit(reopened, "q") == 0
  })
}

test "a chart whose file was replaced after its last save is rescued" with scenarios {
  way = each(gentle_ways_out())
  scenarios.run(main, autostart: false, () => {
    other = saved_after(" ")
    program = start("c.stitch", " 0 stitches")
    press(program, "f", "2,400 stitches")
    wait_for_save()
    write_file("c.stitch", other)
    leave(program, way)
    if way is :q {
      expect program.wait_for_exit(5s) is none
      expect screen(program).contains("something else changed the file")
      leave(program, :capital_q)
    }

    expect program.wait_for_exit(5s) is some(code) and code != 0
    if way is :q | :capital_q | :control_c { expect program.exit_code() == 1 }
    expect program.terminal_output().contains("rescued-1.stitch")
    expect read_file_bytes("c.stitch") == other
    expect quit(start("rescued-1.stitch", "2,400 stitches"), "q") == 0
  })
}

test "q waits for a file that was moved away, unless she has changed nothing" with scenarios {
  scenarios.run(main, autostart: false, () => {
    program = start("c.stitch", " 0 stitches")
    press(program, "f", "2,400 stitches")
    wait_for_save()
    saved = read_file_bytes("c.stitch") else panic("it wasn't saved")
    remove_file("c.stitch")
    expect quit(program, "q") is none and screen(program).contains("Not saved")
    write_file("c.stitch", saved)
    expect quit(program, "q") == 0

    reopened = start("c.stitch", "2,400 stitches")
    press(reopened, right, "Column 2")
    remove_file("c.stitch")
    expect quit(reopened, "q") == 0
    expect read_file_bytes("c.stitch") is none and read_file_bytes("rescued-1.stitch") is none
  })
}

test "a change that she has undone still counts, and p finds that its file has gone"
    with scenarios {
  scenarios.run(main, autostart: false, () => {
    program = start("c.stitch", " 0 stitches")
    program.type_text(" u")
    wait_for_save()
    remove_file("c.stitch")
    wait_for_save()
    expect not screen(program).contains("Not saved")

    press(program, "p", "Printed 4 pages")
    expect screen(program).contains("Not saved")
    expect main_host().edit_disk(disk => disk.files.keys()) == ["c.stitch.pdf"]
    expect quit(program, "Q") == 1
    expect quit(start("rescued-1.stitch", " 0 stitches"), "q") == 0
  })
}

test "an untouched chart that p can't give a file is a failed save, and is tried again"
    with scenarios {
  scenarios.run(main, autostart: false, () => {
    program = start("c.stitch", " 0 stitches")
    main_host().edit_disk(disk => disk.free_bytes = 0)
    press(program, "p", "Not saved")
    expect quit(program, "q") is none
    main_host().edit_disk(disk => disk.free_bytes = 1 << 30)
    press(program, "", "? help")
    expect read_file_bytes("c.stitch") is not none and quit(program, "q") == 0
  })
}

test "q needs no room on the disk for a chart that's in its file" with scenarios {
  scenarios.run(main, autostart: false, () => {
    program = start("c.stitch", " 0 stitches")
    press(program, "f", "2,400 stitches")
    wait_for_save()
    main_host().edit_disk(disk => disk.free_bytes = 0)
    expect quit(program, "q") == 0
  })
}

// What she, or something else on her machine, may do while the chart is open.
type Happening = stitch | undo | print | pause | remove | empty | replace | put_back
type Happenings = List<Happening> where it.size <= 6

test "whatever has happened to its file, a chart that she changed is kept" (
  happenings: Happenings,
  way: GentleWayOut,
) with scenarios {
  // Happenings at random seldom leave time for a change to be saved, so these lead up to that.
  opening: List<Happening> = each([:stitch, :pause], [:stitch, :undo, :print], [])
  scenarios.run(main, autostart: false, () => {
    other = saved_after("f")
    write_file("c.stitch", saved_after("/ "))
    program = start("c.stitch", " 1 stitch")
    var hers = typing.new_chart(), taken = other
    _ = hers.press("/ x")
    var opened = copy hers.chart(), has_changed = false
    for happening in opening + happenings {
      if happening is :remove | :empty | :replace { taken = read_file_bytes("c.stitch") else taken }
      match happening {
        :undo if hers.chart() == opened => program.type_text("u")
        :stitch | :undo => {
          keys = if happening is :undo { "u" } else { "{right} " }
          _ = hers.press(keys)
          press(program, keys, " {hers.chart().by_place.size} stitch")
          has_changed = true
        }
        :print => program.type_text("p")
        :pause => wait_for_save()
        :remove => if read_file_bytes("c.stitch") is not none { remove_file("c.stitch") }
        :empty => write_file("c.stitch", "")
        :replace => write_file("c.stitch", other)
        :put_back => write_file("c.stitch", taken)
      }

      _ = tasks.sleep(10ms)
    }

    (before, kept) = (read_file_bytes("c.stitch"), chart_file.encode(hers.chart()))
    leave(program, way)
    is_refused = program.wait_for_exit(1s) is none
    if is_refused {
      expect screen(program).contains("Not saved") and quit(program, "Q") == 1
    }

    (after, rescued) = (read_file_bytes("c.stitch"), read_file_bytes("rescued-1.stitch"))
    expect is_refused == (way is :q and rescued is not none)
    if not has_changed {
      expect after == before and rescued is none
    } else if before is none or before == other or before == List<u8>() {
      expect after == before and rescued == kept
    } else {
      expect (after == kept and rescued is none) or (after == before and rescued == kept)
    }
  })
}

type Ways = List<(Gap, GentleWayOut)> where it.size <= 4

table Gap | length: Duration {
  at_once | 0s
  quickly | 100ms
  soon    | 300ms
}

test "once it's ending, no other way out stops the save or the rescue" (
  first: GentleWayOut,
  more: Ways,
) with scenarios {
  (is_emptied, busy_with) = (each(false, true), each("", "p"))
  scenarios.run(main, autostart: false, () => {
    kept = saved_after("f")
    program = start("c.stitch", " 0 stitches")
    if is_emptied { write_file("c.stitch", "") }
    press(program, "f", "2,400 stitches")

    // This makes a small chart as slow to save or print as a large one.
    scenarios.set_disk_fault(:slow(1s))
    program.type_text(busy_with)
    _ = tasks.sleep(500ms)
    leave(program, if is_emptied and first is :q { :capital_q } else { first })
    for (gap, way) in more {
      _ = tasks.sleep(gap.length)
      leave(program, way)
    }

    expect program.wait_for_exit(5m) is not none
    names = main_host()
      .edit_disk(disk => disk.files.keys())
      .sorted()
      .filter(name => name != "c.stitch.pdf")
    if is_emptied {
      expect read_file_bytes("rescued-1.stitch") == kept and read_file("c.stitch") == ""
      expect names == ["c.stitch", "rescued-1.stitch"]
      expect program.terminal_output().contains("it's in rescued-1.stitch")
    } else {
      expect read_file_bytes("c.stitch") == kept and names == ["c.stitch"]
    }
  })
}
