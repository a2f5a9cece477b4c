// The dialog with the stitch totals and the shopping list.
import extra/term_ui as ui
import extra/tui { Run }
import ./setup { Setup }
import ./shopping { Item }
import ./styles

// Returns true when the dialog should close.
pub fn show(items: [Item], of: Setup) -> Bool {
  var is_done = false
  ui.dialog("totals", "Totals and shopping list", width: :fixed(78), height: :percent(90), () => {
    ui.label("Design: {shopping.size_text(of, 0)} on {shopping.fabric_text(of.fabric)}")
    ui.label("Fabric to buy: {shopping.size_text(of, shopping.margin_inches)}")
    ui.separator()
    line(Run { text: "   " }, "Thread", ["Full", "Half", "Back", "Length", "Skeins"])
    ui.scroll_list("items", items.size, position => item_line(items[position]))
    ui.separator()
    line(Run { text: "   " }, "Total", [
      items.sum(item => item.total.full).with_commas(),
      items.sum(item => item.total.half).with_commas(),
      items.sum(item => item.total.back).with_commas(),
      "",
      items.sum(item => item.skeins).with_commas(),
    ])

    is_done = ui.is_pressed(:escape) or ui.is_pressed(:char('t')) or ui.is_pressed(:char('q'))
  })

  is_done
}

fn item_line(item: Item) {
  (total, floss) = (item.total, item.total.thread.floss)
  line(styles.swatch(total.thread.symbol, floss.color), "{floss.code} {floss.name}", [
    total.full.with_commas(),
    total.half.with_commas(),
    total.back.with_commas(),
    item.length_text(),
    item.skeins.with_commas(),
  ])
}

fn line(swatch: Run, name: Str, numbers: [Text]) {
  ui.row(gap: 1, () => {
    ui.styled_text([swatch], wraps: false, width: :fixed(3))
    ui.label(name, width: :fixed(23))
    for number in numbers { ui.label(number, align: :right, width: :fixed(8)) }
  })
}
