// A chart, and the changes that can be made to it. Each change returns the one that undoes it.
import bytes { Bytes }
import ./setup { Setup }
import ./stitches { Place, Stitch }

pub type Chart { pub readonly setup: Setup, pub readonly by_place: Map<Place, Stitch> }
  // Each stitch is stored under its own place, so none is there twice.
  claim every place, stitch in @by_place { stitch.place() == place }
  // Each stitch is on the fabric, and its thread is in the key.
  claim every _, stitch in @by_place { allows(@setup, stitch) }

pub Chart is Bytes { is_saved = true }

pub type Edit = put(Stitch) | erase(Place)

pub type Change = set_up(Setup) | stitch(List<Edit>)

pub table Refusal | message: Str {
  off_the_chart   | "That would leave stitches off the edge of the chart."
  thread_in_use   | "That thread still has stitches."
}

fn allows(setup: Setup, stitch: Stitch) -> Bool {
  stitch.place().fits(setup.width, setup.height) and setup.palette.has(stitch.thread)
}

pub fn Chart.new(setup: Setup) -> Chart { Chart { setup, by_place: Map() } }

pub fn Chart.at(self, place: Place) -> Stitch? { @by_place.get(place) }

// Lists every stitch once.
pub fn Chart.stitches(self) -> List<Stitch> {
  claim every _, stitch in @by_place { result.has(stitch) }
  claim every stitch in result { @by_place.get(stitch.place()) == stitch }
  claim every i in 0..result.size {
    every j in 0..i { result[i].place() != result[j].place() }
  }

  @by_place.values()
}

// Makes the change, and returns the one that undoes it. Only a new setup can be refused.
pub fn Chart.apply(edit self, change: Change) -> Change {
  claim if fails { identical(self, old self) }

  match change {
    :set_up(setup) => :set_up(@set_up(setup))
    :stitch(edits) => {
      var undoing = List<Edit>()

      // allow(slow-guard): the test looks through the palette, which is short.
      for each in edits { undoing.push(@make(each)) }
      :stitch(undoing.reversed())
    }
  }
}

// Returns the setup that was replaced.
fn Chart.set_up(edit self, setup: Setup) -> Setup {
  for place, stitch in @by_place {
    if not place.fits(setup.width, setup.height) { fail Refusal.off_the_chart }
    if not setup.palette.has(stitch.thread) { fail Refusal.thread_in_use }
  }

  replace(edit @setup, setup)
}

fn Chart.make(edit self, change: Edit) -> Edit {
  require if change is :put(stitch) { allows(@setup, stitch) }

  (place, previous) = match change {
    :put(stitch) => (stitch.place(), @by_place.put(stitch.place(), stitch))
    :erase(place) => (place, @by_place.swap_remove(place))
  }

  if previous is some(stitch) { :put(stitch) } else { :erase(place) }
}
