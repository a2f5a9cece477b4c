import ./catalog
import ./samples { blue, chart_of, full, red }
import ./typing {
  Sitting, backspace, clear, down, escape, new_chart, page_down, page_up, right, up,
}

fn codes(sitting: Sitting) -> List<Text> {
  sitting.chart().setup.palette.threads.map(thread => thread.floss.code)
}

test "a thread that's added gets the next symbol, and goes in the needle" {
  var sitting = Sitting(chart_of(4, 2, []))
  expect sitting.press("adelft").contains("Pale Delft Blue")
  expect sitting.press("{down}\r ").contains("■  DMC 809 Delft Blue")
  expect sitting.chart().stitches() == [full(0, 0, 3)]
}

test "a floss that's already there is refused, however it's spelled" {
  var sitting = Sitting(chart_of(4, 2, []))
  expect sitting.press("a310\radmc 310, Jet, black\r").contains("already in the chart")
  _ = sitting.press(escape)
  expect codes(sitting) == ["RED", "PINK", "BLUE", "DMC 310"]
}

test "changing a thread's color keeps its stitches" {
  var sitting = Sitting(chart_of(4, 2, [full(1, 1, red)]))
  expect sitting.press("c699\r").contains("●  DMC 699 Green")
  expect sitting.chart().stitches() == [full(1, 1, red)]
}

test "only a thread with no stitches can be removed" {
  var sitting = Sitting(chart_of(4, 2, [full(0, 0, red)]))
  expect sitting.press("-").contains("still has stitches")
  expect sitting.press("3--e x-- f").contains("Press a to add a thread.")
  expect codes(sitting).is_empty() and sitting.chart().stitches().is_empty()
}

test "the needle has the thread that's shown, when the symbols are out of order" {
  // Red is removed, and its symbol goes to black, which comes last.
  var sitting = Sitting(chart_of(4, 2, [full(1, 0, blue)]))
  expect sitting.press("-a310\r ").contains("3  ●  DMC 310 Black")
  expect sitting.highlighted() == "DMC 310 Black"
  _ = sitting.press("{right}i{right} ")
  expect sitting.highlighted() == "BLUE Blue"
  _ = sitting.press("[{right} ")
  expect sitting.highlighted() == "PINK Pink"
  expect sitting.chart()
      .stitches()
      .sorted_by(each => each.place().start().x)
      .map(each => each.thread)
    == [0, 2, 2, 1]
}

test "a number that the catalog lacks changes nothing, and the dialog says what to do" {
  (prefix, number) = each(
    ("", "799"),
    ("DMC ", "799"),
    ("", "520"),
    ("", "15"),
    ("", "31"),
    ("", "9999"),
    ("", "334"),
  )
  var sitting = new_chart()
  screen = sitting.press("{each("a", "c")}{prefix}{number}\r")
  expect codes(sitting) == ["DMC 321"]
  expect screen.contains("The catalog has no {number}.") and screen.contains("describe any floss")
  _ = sitting.press(escape)
  expect sitting.press("u").contains("Nothing to undo.")
}

test "a whole number, a name or a description gives its floss" {
  (typed, floss) = each(
    ("3799", "DMC 3799 Very Dark Pewter Gray"),
    ("dmc 310", "DMC 310 Black"),
    ("5200", "DMC B5200 Snow White"),
    ("rose", "DMC 326 Very Dark Rose"),
    ("DMC 799, Medium Delft Blue, #748eb6", "DMC 799 Medium Delft Blue"),
  )

  var sitting = new_chart()
  _ = sitting.press("a{typed}\r")
  expect sitting.state.editor.thread()?.floss is some(got) and "{got.code} {got.name}" == floss
}

test "the list shows partial matches, which the arrows can pick even if there's only one" {
  (typed, keys, code) = each(
    ("31", down, "DMC 317"),
    ("31", up, "DMC 310"),
    ("799", down, "DMC 3799"),
    ("799", "\r{down}", "DMC 3799"),
  )

  var sitting = new_chart()
  expect sitting.press("a{typed}").contains(code)
  _ = sitting.press(keys)
  expect sitting.highlighted().contains(code)
  _ = sitting.press("\r")
  expect codes(sitting) == ["DMC 321", code]
}

test "a number with other words is a search by name" {
  var sitting = new_chart()
  _ = sitting.press("a799 gray\r")
  expect codes(sitting) == ["DMC 321", "DMC 3799"]

  screen = sitting.press("a799 blue\r")
  expect screen.contains("Add a thread") and not screen.contains("The catalog has no")
  expect codes(sitting) == ["DMC 321", "DMC 3799"]
}

test "Page Down and Page Up pick from the list too" {
  var sitting = new_chart()
  _ = sitting.press("a334{page_down}\ra31{page_up}\r")
  expect codes(sitting) == ["DMC 321", "DMC 3348", "DMC 310"]
}

// Each number that's all or part of a code in the catalog.
fn numbers_that_match() -> List<Text> {
  var all = Set<Text>()
  for floss in catalog.search("") {
    digits = floss.code.trim_prefix("DMC ").trim_prefix("B")
    if digits == "ECRU" { continue }
    for from in 0..digits.size {
      for to in from + 1..=digits.size { all.add(digits[from..to]) }
    }
  }

  all.keys()
}

// The code of the floss that has just this number, if the catalog has it.
fn exact_code(number: Str) -> List<Text> {
  wanted = if number == "5200" { "DMC B5200" } else { "DMC {number}" }
  catalog.search("").map(floss => floss.code).filter(code => code == wanted)
}

// Its one thread isn't from the catalog.
fn with_one_thread() -> Sitting {
  var sitting = Sitting(chart_of(4, 2, []), (60, 10))
  _ = sitting.press("2--")
  sitting
}

test "a number gives the floss with just that number, or none, however it's written" {
  (before, after) = each(("a", ""), ("cDMC ", ""), ("a  dmc  ", " "), ("c", " Dmc"))
  for number in numbers_that_match() {
    var sitting = with_one_thread()
    _ = sitting.press("{before}{number}{after}\r")
    expect codes(sitting).filter(code => code != "RED") == exact_code(number)
  }
}

test "each floss in the catalog can be had by its code" {
  prefix = each("", "DMC ")
  for floss in catalog.search("") {
    var sitting = with_one_thread()
    _ = sitting.press("c{prefix}{floss.code.trim_prefix("DMC ")}\r")
    expect codes(sitting) == [floss.code]
  }
}

table Retyping | keys: Text {
  one          | "1"
  three        | "3"
  zero         | "0"
  backspace    | "{backspace}"
  afresh       | "{clear}"
  go_down      | "{down}"
  go_up        | "{up}"
}

type Retypings = List<Retyping> where it.size <= 8

test "an arrow picks from the list only until she changes the number" (presses: Retypings) {
  var sitting = with_one_thread(), number = "3", is_picked = false
  _ = sitting.press("c3")
  for press in presses {
    before = copy number
    match press {
      :one | :three | :zero => number.add(press.keys)
      :backspace => _ = number.pop()
      :afresh => number.clear()
      :go_down | :go_up => is_picked = true
    }

    if number != before { is_picked = false }
  }

  _ = sitting.press(presses.map(press => press.keys).join(""))
  highlighted = sitting.highlighted()
  _ = sitting.press("\r")
  got = codes(sitting).filter(code => code != "RED")
  if not (is_picked or number.is_empty()) { expect got == exact_code(number) }
  if is_picked { expect got.is_empty() == catalog.search(number).is_empty() }
  expect got.all(code => highlighted.contains("{code} "))
}
