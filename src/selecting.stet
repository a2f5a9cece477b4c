// Boxing part of a chart.
part of editor

// A box reaches from the square where it was started to the cursor.
pub type Selection = | box(Point)

// The squares that the box covers.
pub fn Editor.selected_area(self) -> Area? {
  match try @selection {
    :box(start) => areas.between(start, @cursor)
  }
}

pub fn Editor.start_box(edit self) {
  // A corner on the chart's right or bottom edge has no square of its own.
  start = Point { x: min(@cursor.x, @setup().width - 1), y: min(@cursor.y, @setup().height - 1) }
  @selection = :box(start)
  @jump_to(start)
}

// Returns false if there are no stitches.
pub fn Editor.box_everything(edit self) -> Bool {
  @lift()
  area = areas.around(@chart()) else return false
  @selection = :box(Point { x: area.left, y: area.top })
  @jump_to(Point { x: area.right - 1, y: area.bottom - 1 })
  true
}

// Erases what the box holds, and ends it.
pub fn Editor.erase_box(edit self) {
  area = @selected_area() else return
  @change_stitches(@chart().by_place.filter_map((place, _) => {
    if area.holds(place) { Edit.erase(place) } else { none }
  }))

  @drop_selection()
}

pub fn Editor.drop_selection(edit self) { @selection = none }
