// A print warns her exactly when it has put ? in place of one of her characters.
import unicode
import server/scenarios { HostProcess, main_host, read_file, read_file_bytes, write_file }
import ./main
import ./paper { Leaf }
import ./running { press, quit, screen, start, wait_for_save }
import ./typing { right, set }

// Starts a new chart, and makes one cross each of three threads that the PDF can't spell.
fn start_with_foreign_threads() -> HostProcess {
  program = start("a.stitch", " 0 stitches")
  for floss in [
    "Гамма 0042, Алый, #c8102e",
    "Киров 0042, Небо, #2040c0",
    "Ariadna 1507, Żółty, #ffdd00",
  ] {
    program.type_text("a{floss}\r {right}")
  }

  press(program, "", " 3 stitches")
  program
}

test "a print says where it lost letters, for as long as it says that it printed" with scenarios {
  scenarios.run(main.main, autostart: false, () => {
    program = start_with_foreign_threads()
    press(program, "p", "Printed 4 pages")
    expect screen(program).contains("Letters printed as ? in 3 threads (first: ГАММА 0042)")

    press(program, set(:title, "Łąka") + "p", "as ? in the title and 3 threads (first: ГАММА 0042)")
    expect screen(program).contains("Printed 4 pages")
    press(program, right, "? help")
    expect not screen(program).contains("Printed") and not screen(program).contains("Letters")
    expect quit(program, "q") == 0
  })
}

test "accents, her own ? and a thread with no stitches bring no warning" with scenarios {
  scenarios.run(main.main, autostart: false, () => {
    program = start("a.stitch", " 0 stitches")
    program.type_text(set(:title, "Café Œuvre – why?"))
    press(program, " aГамма 0042, Алый, #c8102e\rp", "Printed 4 pages")
    expect screen(program).contains("ГАММА 0042") and not screen(program).contains("Letters")
    expect quit(program, "q") == 0
  })
}

test "the print, its lost letters and a failed save are all on the screen together" with scenarios {
  scenarios.run(main.main, autostart: false, () => {
    program = start_with_foreign_threads()
    press(program, set(:title, "Łąka"), "Łąka")
    wait_for_save()
    expect read_file_bytes("a.stitch") is not none
    write_file("a.stitch", "somebody else's")
    press(program, " p", "Printed 4 pages")
    expect screen(program).contains("as ? in the title and 3 threads (first: ГАММА 0042)")
    expect screen(program).contains("Not saved")
    expect quit(program, "Q") == 1
  })
}

test "a print that fails has lost no letters" with scenarios {
  scenarios.run(main.main, autostart: false, () => {
    program = start_with_foreign_threads()
    press(program, "p", "Letters printed as ?")
    main_host().edit_disk(disk => disk.denied = ["a.stitch.pdf"])
    press(program, "p", "Not printed")
    expect not screen(program).contains("Letters")
    expect quit(program, "q") == 0
  })
}

// The first ten can be printed as they are, but in a code µ becomes a Greek capital.
const letters: List<Str> = [
  "a",
  "?",
  "(",
  "~",
  "é",
  "ÿ",
  "Œ",
  "€",
  "–",
  "µ",
  "Ā",
  "ł",
  "Г",
  "№",
  "花",
  "e\u{301}",
]

type Letter = Int where 0 <= it < 16
type Word = List<Letter> where it.size <= 2
data Described { code: Word, name: Word, is_used: Bool }
type FewThreads = List<Described> where it.size <= 4

// The tag is how the test finds the text on paper.
fn tagged(tag: Str, word: Word) -> Text { "{tag}{word.map(letter => letters[letter]).join("")}" }

// Whether the paper shows that text anywhere with more question marks than she typed.
fn is_garbled(all: [Leaf], tag: Str, word: Word) -> Bool {
  all.any(
    leaf => leaf.label(tag) is some(found) and found.text.count("?") > tagged(tag, word).count("?")
  )
}

test "a print warns of just the title and the threads that have gained a ? on paper" (
  title: Word,
  threads: FewThreads,
) with scenarios {
  scenarios.run(main.main, autostart: false, () => {
    program = start("a.stitch", " 0 stitches")
    var keys = set(:title, tagged("#T", title))
    for at, thread in threads {
      keys.add("a{tagged("#C{at}", thread.code)}, {tagged("#N{at}", thread.name)}, #2040c0\r")
    }

    // She stitches them in the opposite order to the key's. Thread 1 is the new chart's own.
    for at, thread in reverse threads {
      if thread.is_used {
        keys.add("{at + 2}{["x", "/", "b"][at % 3]} {right} {right}")
      }
    }

    press(program, "{keys}p", "Printed")
    all = paper.leaves(read_file("a.stitch.pdf") else panic("there's no PDF"))

    // No other text can have lost a letter.
    expect all.all(
      leaf => leaf.labels.all(label => label.text.starts_with("#") or not label.text.contains("?"))
    )

    is_title_garbled = is_garbled(all, "#T", title)
    var codes = List<Text>()
    for at, thread in threads {
      if is_garbled(all, "#C{at}", thread.code) or is_garbled(all, "#N{at}", thread.name) {
        codes.push(unicode.upper(tagged("#C{at}", thread.code)))
      }
    }

    shown = screen(program)
    warning = shown.cut_text("Letters printed as ?").1 else ""
    expect warning.is_empty() == (not is_title_garbled and codes.is_empty())
    expect warning.contains("the title") == is_title_garbled
    expect warning.contains("thread") == not codes.is_empty()
    if codes.first() is some(first) {
      expect warning.contains(" {codes.size} thread") and warning.contains("{first})")
    }

    expect quit(program, "q") == 0
  })
}
