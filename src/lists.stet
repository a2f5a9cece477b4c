// The printed key and shopping list.
import ./chart_page
import ./palette { Floss }
import ./pdf { Lettering, Sheet }
import ./setup { Setup }
import ./shades { black }
import ./sheets { footer, headed, margin }
import ./shopping { Item }
import ./totals { Total }

const rows_per_sheet = 26
const row_height = 22.0
const first_row = 126.0

// The side of the sample squares and swatches.
const sample = 16.0

const body = Lettering { size: 10.0 }
const figure = Lettering { size: 10.0, align: :right }

// Where the key's samples of a full stitch, a half stitch and a backstitch begin.
const kind_columns = [330.0, 410.0, 490.0]
const kind_width = 68.0

pub fn key(items: [Item], of: Setup) -> List<Sheet> {
  listed(
    items,
    of,
    "Key",
    (edit sheet) => {
      for at, heading in ["Full stitch", "Half stitch", "Backstitch"] {
        sheet.text((kind_columns[at] + kind_width, first_row - 14.0), heading, figure)
      }

      (strands, back_strands) = (of.fabric.strands, of.fabric.back_strands)
      footer(edit sheet, [
        "Work full and half stitches in {strands.with_noun("strand", "strands")}, and backstitch in {back_strands}.",
        "A line of backstitch has its thread's symbol in a circle. Arrows point to the middle of the chart.",
      ])
    },
    (edit sheet, item, y) => key_row(edit sheet, item.total, y),
    (edit sheet, y) => {
      all = items.map(item => item.total)
      sums = [all.sum(each => each.full), all.sum(each => each.half), all.sum(each => each.back)]
      sheet.text((margin, y + 12.0), "{sums.sum().with_noun("stitch", "stitches")} in all", body)
      for at, sum in sums {
        sheet.text((kind_columns[at] + kind_width, y + 12.0), sum.with_commas(), figure)
      }
    },
  )
}

fn key_row(edit sheet: Sheet, total: Total, y: F64) {
  (symbol, floss) = (total.thread.symbol, total.thread.floss)
  sheet.stamp(symbol, (margin + sample / 2.0, y + sample / 2.0), sample)
  name(edit sheet, floss, y)
  for at, count in [total.full, total.half, total.back] {
    if count > 0 {
      sheet.text((kind_columns[at] + kind_width, y + 12.0), count.with_commas(), figure)
    }
  }

  [full_x, half_x, back_x] = kind_columns
  if total.full > 0 {
    sheet.box((full_x, y), (full_x + sample, y + sample), 0.3)
    chart_page.draw_square(edit sheet, (full_x, y), sample, symbol, none)
  }

  if total.half > 0 {
    sheet.box((half_x, y), (half_x + sample, y + sample), 0.3)
    chart_page.draw_square(edit sheet, (half_x, y), sample, symbol, :rising)
  }

  if total.back > 0 {
    middle = y + sample / 2.0
    chart_page.draw_backstitch(
      edit sheet,
      (back_x, middle),
      (back_x + 22.0, middle),
      sample,
      floss.color,
    )
    chart_page.draw_tag(edit sheet, (back_x + 11.0, middle), sample, symbol)
  }
}

pub fn shopping_list(items: [Item], of: Setup) -> List<Sheet> {
  (length_x, skeins_x) = (470.0, 558.0)
  var all = listed(
    items,
    of,
    "Shopping list",
    (edit sheet) => {
      sheet.text((length_x, first_row - 14.0), "Length", figure)
      sheet.text((skeins_x, first_row - 14.0), "Skeins", figure)
      footer(edit sheet, [
        "Lengths are estimates of six-strand floss, with an allowance for starts and ends. A skein is 8 m.",
        "The fabric has a margin of {shopping.margin_inches} inches on each side.",
      ])
    },
    (edit sheet, item, y) => {
      check_box(edit sheet, y)
      name(edit sheet, item.total.thread.floss, y)
      sheet.text((length_x, y + 12.0), item.length_text(), figure)
      sheet.text((skeins_x, y + 12.0), item.skeins.with_commas(), figure)
    },
    (edit sheet, y) => {
      sheet.text(
        (skeins_x, y + 12.0),
        "{items.sum(item => item.skeins).with_noun("skein", "skeins")} in all",
        figure,
      )
    },
  )

  size = shopping.size_text(of, shopping.margin_inches)
  check_box(edit all[0], 76.0)
  all[0].text(
    (margin + 22.0, 88.0),
    "Fabric: {shopping.fabric_text(of.fabric)}, at least {size}",
    body,
  )
  all
}

fn check_box(edit sheet: Sheet, y: F64) {
  sheet.box((margin + 3.0, y + 3.0), (margin + 13.0, y + 13.0), 0.6)
}

// Draws the floss's color, code and name.
fn name(edit sheet: Sheet, floss: Floss, y: F64) {
  from = (margin + 22.0, y)
  to = (from.0 + sample, y + sample)
  sheet.color(floss.color)
  sheet.fill_box(from, to)
  sheet.color(black)
  sheet.box(from, to, 0.3)
  sheet.text((margin + 46.0, y + 12.0), floss.code, Lettering { ..body, is_bold: true, room: 80.0 })
  sheet.text((margin + 132.0, y + 12.0), floss.name, Lettering { ..body, room: 152.0 })
}

// Lays out a row for each item, on as many sheets as it takes. `frame` draws what each sheet has,
// and `summary` a last row below the items.
fn listed(
  items: [Item],
  of: Setup,
  title: Str,
  frame: fn(edit Sheet),
  row: fn(edit Sheet, Item, F64),
  summary: fn(edit Sheet, F64),
) -> List<Sheet> {
  count = max(items.size.ceil_div(rows_per_sheet), 1)
  List.filled_by(count, number => {
    var sheet = headed(of, if number == 0 { Text(title) } else { "{title}, continued" })
    frame(edit sheet)
    rule(edit sheet, first_row - 8.0)
    part = items[number * rows_per_sheet..].first_items(rows_per_sheet)
    for at, item in part { row(edit sheet, item, first_row + row_height * F64(at)) }
    if number == count - 1 {
      end = first_row + row_height * F64(part.size)
      rule(edit sheet, end)
      summary(edit sheet, end + 4.0)
    }

    sheet
  })
}

fn rule(edit sheet: Sheet, y: F64) {
  sheet.line((margin, y), (kind_columns[2] + kind_width, y), 0.6)
}
