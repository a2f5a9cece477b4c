// A chart, and the changes that can be made to it. Each change returns the one that undoes it.
import bytes { Bytes }
import ./setup { Setup }
import ./stitches { Place, Stitch }

pub type Chart { pub readonly setup: Setup, pub readonly by_place: Map<Place, Stitch> }
  // Each stitch is stored under its own place, so none is there twice.
  claim every place, stitch in @by_place { stitch.place() == place }
  // Each stitch is on the fabric, and its thread is in the key.
  claim every _, stitch in @by_place { allows(@setup, stitch) }

pub Chart is Bytes { is_saved = true }

pub type Edit = put(Stitch) | erase(Place)

pub fn Edit.place(self) -> Place {
  match self {
    :put(stitch) => stitch.place()
    :erase(place) => place
  }
}

// What the edit leaves in its place.
pub fn Edit.outcome(self) -> Stitch? {
  if self is :put(stitch) { stitch } else { none }
}

// Whether any of the edits is at this place.
pub spec fn names(edits: [Edit], place: Place) -> Bool {
  any each in edits { each.place() == place }
}

pub type Change = set_up(Setup) | stitch(List<Edit>)

pub table Refusal | message: Str {
  off_the_chart   | "That would leave stitches off the edge of the chart."
  thread_in_use   | "That thread still has stitches."
}

fn allows(setup: Setup, stitch: Stitch) -> Bool {
  stitch.place().fits(setup.width, setup.height) and setup.palette.has(stitch.thread)
}

pub fn Chart.new(setup: Setup) -> Chart { Chart { setup, by_place: Map() } }

pub fn Chart.at(self, place: Place) -> Stitch? { @by_place.get(place) }

// Lists every stitch once.
pub fn Chart.stitches(self) -> List<Stitch> {
  claim every _, stitch in @by_place { result.has(stitch) }
  claim every stitch in result { @by_place.get(stitch.place()) == stitch }
  claim every i in 0..result.size {
    every j in 0..i { result[i].place() != result[j].place() }
  }

  // This spells out "on the fabric" without `fits`, which the code relies on too.
  claim every stitch in result {
    match stitch.shape {
      :full(at) | :half(at, _) => at.x + 1 <= @setup.width and at.y + 1 <= @setup.height
      :back(line) =>
        [line.from, line.to].all(end => end.x <= @setup.width and end.y <= @setup.height)
    }
  }

  // And this spells out "in the key" without `has`.
  claim every stitch in result {
    any thread in @setup.palette.threads { thread.symbol == stitch.thread }
  }

  @by_place.values()
}

// What a place holds after one edit.
spec fn after_edit(held: Stitch?, place: Place, change: Edit) -> Stitch? {
  match change {
    :put(stitch) => if stitch.place() == place { stitch } else { held }
    :erase(erased) => if erased == place { none } else { held }
  }
}

spec fn after_edits(held: Stitch?, place: Place, edits: [Edit]) -> Stitch? {
  claim if names(edits, place) {
    any each in edits { each.place() == place and each.outcome() == result }
  } else {
    result == held
  }

  last = edits.last() else return held
  after_edit(after_edits(held, place, edits[..edits.size - 1]), place, last)
}

// Whether the change turns one chart into the other. This fixes the setup and every place.
pub spec fn leads(from: Chart, change: Change, to: Chart) -> Bool {
  match change {
    :set_up(setup) => to.setup == setup and identical(to.by_place, from.by_place)
    :stitch(edits) => to.setup == from.setup and every place: Place {
      to.by_place.get(place) == after_edits(from.by_place.get(place), place, edits)
    }
  }
}

spec fn is_refused(current: Chart, change: Change) -> Bool {
  change is :set_up(setup) and not every _, stitch in current.by_place { allows(setup, stitch) }
}

proof fn first_edit_first(held: Stitch?, place: Place, first: Edit, rest: [Edit]) {
  claim after_edits(held, place, [first] + rest)
    == after_edits(after_edit(held, place, first), place, rest)

  if rest.size > 0 { first_edit_first(held, place, first, rest[..rest.size - 1]) }
}

// Makes the change, and returns the one that undoes it. Only a new setup can be refused.
pub fn Chart.apply(edit self, change: Change) -> Change {
  claim fails == is_refused(old self, change)
  claim if fails { identical(self, old self) }

  // It changes what it says and nothing else.
  claim if succeeds { leads(old self, change, self) }

  // The change that's returned can't be refused, and brings back the chart that there was.
  claim if succeeds {
    not is_refused(self, result) and leads(self, result, old self)
  }

  match change {
    :set_up(setup) => :set_up(@set_up(setup))
    :stitch(edits) => {
      var undoing = List<Edit>()

      // allow(slow-guard): the test looks through the palette, which is short.
      for done, each in edits {
        invariant every place: Place {
          @by_place.get(place) == after_edits((old @by_place).get(place), place, edits[..done])
        }

        // Making the opposites so far, latest first, would bring back the chart that there was.
        invariant every place: Place {
          (old @by_place).get(place) == after_edits(@by_place.get(place), place, undoing.reversed())
        }

        opposite = @make(each)
        prove every place: Place {
          after_edits(@by_place.get(place), place, [opposite] + undoing.reversed())
            == (old @by_place).get(place)
        } by {
          first_edit_first(@by_place.get(place), place, opposite, undoing.reversed())
        }

        spec earlier = undoing.reversed()
        undoing.push(opposite)
        prove undoing.reversed() == [opposite] + earlier
      }

      :stitch(undoing.reversed())
    }
  }
}

// Returns the setup that was replaced.
fn Chart.set_up(edit self, setup: Setup) -> Setup {
  for place, stitch in @by_place {
    if not place.fits(setup.width, setup.height) { fail Refusal.off_the_chart }
    if not setup.palette.has(stitch.thread) { fail Refusal.thread_in_use }
  }

  replace(edit @setup, setup)
}

fn Chart.make(edit self, change: Edit) -> Edit {
  require if change is :put(stitch) { allows(@setup, stitch) }
  claim @setup == old @setup
  claim every each: Place {
    @by_place.get(each) == after_edit((old @by_place).get(each), each, change)
      and (old @by_place).get(each) == after_edit(@by_place.get(each), each, result)
  }

  (place, previous) = match change {
    :put(stitch) => (stitch.place(), @by_place.put(stitch.place(), stitch))
    :erase(place) => (place, @by_place.swap_remove(place))
  }

  if previous is some(stitch) { :put(stitch) } else { :erase(place) }
}
