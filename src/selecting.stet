// Boxing part of a chart, and carrying it somewhere else.
part of editor

pub type Selection =
  // It reaches from this square to the cursor.
  | box(Point)
  // Its top left square is at the cursor. `thread_before` was in the needle as it began to float.
  | piece(Piece, thread_before: ThreadId?)

// The piece that she last picked up to copy, as she left it. It can outlast its threads.
pub data LastCopy { piece: Piece, threads: List<ThreadId> }

pub table NoCopy | message: Str {
  nothing_copied | "Nothing has been copied yet."
  thread_removed | "The last copy can't come back, since one of its threads has been removed."
}

// The piece that's floating, if one is.
pub fn Editor.piece(self) -> read Piece? {
  some(:piece(piece, _)) = @selection else return none
  piece
}

// The squares that the box or the piece covers.
pub fn Editor.selected_area(self) -> Area? {
  match try @selection {
    :box(start) => areas.between(start, @cursor)
    :piece(piece, _) => piece.area(@cursor)
  }
}

// What she's shown at this place. While a piece floats, that's what Space would leave there.
pub fn Editor.shown_at(self, place: Place) -> Stitch? {
  piece = @piece() else return @chart().at(place)
  piece.preview(@cursor, @chart(), place)
}

pub fn Editor.start_box(edit self) {
  // A corner on the chart's right or bottom edge has no square of its own.
  start = Point { x: min(@cursor.x, @setup().width - 1), y: min(@cursor.y, @setup().height - 1) }
  @lift()
  @selection = :box(start)
  @jump_to(start)
}

// Returns false if there are no stitches.
pub fn Editor.box_everything(edit self) -> Bool {
  @lift()
  area = areas.around(@chart()) else return false
  @selection = :box(Point { x: area.left, y: area.top })
  @jump_to(Point { x: area.right - 1, y: area.bottom - 1 })
  true
}

// Erases what the box holds, and ends it.
pub fn Editor.erase_box(edit self) {
  claim if old @selection is some(:box(start)) {
    every place: Place {
      @chart().at(place)
        == if areas.between(start, old @cursor).holds(place) {
          none
        } else {
          (old @chart()).at(place)
        }
    }
  }

  some(:box(start)) = @selection else return
  area = areas.between(start, @cursor)
  @change_stitches(@chart().by_place.filter_map((place, _) => {
    if area.holds(place) { Edit.erase(place) } else { none }
  }))

  @drop_selection()
}

// Turns the box into a piece. Returns false, and keeps the box, if it holds nothing.
pub fn Editor.pick_up(edit self, purpose: Purpose) -> Bool {
  claim if not result or purpose is :moving { identical(@last_copy, old @last_copy) }

  some(:box(start)) = @selection else return false
  area = areas.between(start, @cursor)
  piece = pieces.pick_up(@history.chart, area, purpose) else return false
  if purpose is :copying {
    threads = piece.threads.map(symbol => @history.thread_id(symbol))
    @last_copy = LastCopy { piece, threads }
  }

  @float(piece, Point { x: area.left, y: area.top })
  true
}

// Floats the last copy again, at the cursor. If it's refused, nothing changes.
pub fn Editor.bring_back(edit self) {
  claim if fails { identical(self, old self) }
  claim succeeds
    == (old @last_copy is some(kept)
      and every thread in kept.threads { @history.added_at(thread.symbol) == thread.added_at })

  claim if succeeds {
    old @last_copy is some(kept)
      and @selection is some(:piece(piece, _))
      and identical(piece, kept.piece)
  }

  claim if succeeds {
    @cursor.x == min(old @cursor.x, @setup().width - 1)
      and @cursor.y == min(old @cursor.y, @setup().height - 1)
      and not @is_pen_down
      and @anchor is none
  }

  claim identical(@history, old @history) and @tool == old @tool and @needle == old @needle

  kept = @last_copy else fail NoCopy.nothing_copied
  if not kept.threads.all(thread => @history.has_thread(thread)) { fail NoCopy.thread_removed }
  @float(kept.piece, @cursor)
}

// Its top left goes to the square that's nearest `at`, which may be a corner on the chart's edge.
fn Editor.float(edit self, piece: Piece, at: Point) {
  proved require if piece.purpose is :copying {
    @last_copy is some(kept) and identical(kept.piece, piece)
  }

  @lift()
  @selection = :piece(piece, @needle.map(symbol => @history.thread_id(symbol)))
  @jump_to(at)
}

pub fn Editor.turn_piece(edit self, turn: Turn) {
  some(:piece(piece, thread_before)) = @selection else return
  turned = piece.turned(turn)
  if turned.purpose is :copying and edit @last_copy is some(kept) { kept.piece = turned }
  @selection = :piece(turned, thread_before)
}

// An odd square of margin goes to the right or below, and a side that's too long gets no margin.
pub fn Editor.center_piece(edit self) {
  piece = @piece() else return
  area = piece.area(@cursor)
  @jump_to(Point {
    x: max(@setup().width - area.width(), 0) / 2,
    y: max(@setup().height - area.height(), 0) / 2,
  })
}

// Returns false, and changes nothing, if any of the piece's stitches would be off the chart.
pub fn Editor.put_down(edit self) -> Bool {
  // The chart becomes just what she was shown, or else nothing changes.
  claim if result {
    @setup() == old @setup()
      and every place: Place { @chart().at(place) == (old self).shown_at(place) }
  } else {
    identical(self, old self)
  }

  claim if old @selection is some(:piece(piece, _)) {
    result == (piece.landing(old @cursor, old @chart()) is not none)
  }

  piece = @piece() else return false
  edits = piece.landing(@cursor, @chart()) else return false
  if piece.purpose is :moving { @drop_selection() }
  @change_stitches(edits)
  true
}

// If an undo took her thread away under the piece and a redo brought it back, she gets it back now.
pub fn Editor.drop_selection(edit self) {
  if @selection is some(:piece(_, some(before))) and @history.has_thread(before) {
    @needle = before.symbol
  }

  @selection = none
}

// An undo or a redo can take away one of a floating piece's threads. That thread's symbol could
// then go to another, so the piece has to be dropped at once.
fn Editor.settle_piece(edit self) -> StepOutcome {
  piece = @piece() else return :done
  if piece.threads.all(symbol => @setup().palette.has(symbol)) { return :done }
  @selection = none
  :dropped_piece
}
