// Going through the lone stitches one at a time. This module knows nothing about the screen.
import ./chart { Edit }
import ./editor { Editor }
import ./lone
import ./stitches { Place, Stitch }
import ./symbols { Symbol }

// What the search found. It's made again after every change to the chart.
type Findings {
  all: List<Stitch>,
  // Positions in `all`, in reading order.
  positions: List<Size>,
  places: Set<Place>,
}

pub type Review {
  findings: Frozen<Findings>,
  // Which of the lone stitches is being looked at.
  pub readonly current: Size = 0,
  pub readonly offers: List<Symbol> = [],
  // Which of the offers is selected.
  pub readonly choice: Size = 0,
}

// Starts at the first lone stitch, or returns none if there isn't any.
pub fn start(edit current: Editor) -> Review? { resume(edit current, (0, 0)) }

// Starts at the first lone stitch from this row and column on, or else at the first of all.
fn resume(edit current: Editor, from: (Int, Int)) -> Review? {
  all = current.chart().stitches()
  positions = lone.find(all, current.setup().carry).sorted_by(at => reading_order(all[at]))
  if positions.is_empty() { return none }

  first = positions.find_where(at => reading_order(all[at]) >= from) else 0
  places = Set.of(positions.map(at => all[at].place()))
  var started = Review { findings: Frozen.of(Findings { all, positions, places }) }
  started.go_to(first, edit current)
  started
}

fn reading_order(stitch: Stitch) -> (Int, Int) {
  (stitch.place().start().y, stitch.place().start().x)
}

pub fn Review.count(self) -> Size { @findings.positions.size }

pub fn Review.places(self) -> read Set<Place> { @findings.places }

pub fn Review.stitch(self) -> Stitch { @findings.all[@findings.positions[@current]] }

// Moves to this lone stitch, counting around the ends, and takes the cursor there.
pub fn Review.go_to(edit self, number: Int, edit current: Editor) {
  @current = number.floor_mod(@count())
  @offers = lone.offers(@findings.all, @findings.positions[@current], current.setup())
  @choice = 0
  current.jump_to(@stitch().place().start())
}

pub fn Review.choose(edit self, number: Int) {
  if not @offers.is_empty() { @choice = number.floor_mod(@offers.size) }
}

// Gives the stitch the selected color. Returns the review of what's left, if anything is.
pub fn Review.accept(self, edit current: Editor) -> Review? {
  thread = @offers.get(@choice) else return self
  @resolve(:put(Stitch { ..@stitch(), thread }), edit current)
}

// Erases the stitch. Returns the review of what's left, if anything is.
pub fn Review.erase(self, edit current: Editor) -> Review? {
  @resolve(:erase(@stitch().place()), edit current)
}

fn Review.resolve(self, change: Edit, edit current: Editor) -> Review? {
  current.change_stitches([change])
  resume(edit current, reading_order(@stitch()))
}
