// The table of the shapes that a search moved to.
import unicode { Align }
import ./design { Design }
import ./limits { Verdict }
import ./search { MeasuredShape, Search }
import ./units { millimeters }

pub fn text(design: Design, search: Search) -> Text {
  columns = columns_for(design)
  var rows: List<List<Text>> = [columns.map(column => column.heading)]
  for center in search.abandoned { rows.push(row(design, columns, center)) }
  rows.push(row(design, columns, search.center))
  "History\n" + unicode.format_table(rows, List.filled(columns.size, Align.right))
}

data Column { heading: Text, quantity: Quantity }

// `adjusted` holds a position in the design's adjustable dimensions.
type Quantity = trial | adjusted(Size) | fitted | capacity | bore | tall | wide | tilt | glass

fn columns_for(design: Design) -> List<Column> {
  var columns: List<Column> = [Column { heading: "trial", quantity: :trial }]
  for position, dimension in design.adjustable {
    columns.push(Column { heading: dimension.name, quantity: :adjusted(position) })
  }

  if design.fitted is some(dimension) {
    columns.push(Column { heading: dimension.name, quantity: :fitted })
  }

  columns.push(Column { heading: "holds ml", quantity: :capacity })
  if design.limits.packaging.pump is not none {
    columns.push(Column { heading: "bore mm", quantity: :bore })
  }

  if design.limits.packaging.carton is not none {
    columns.push(Column { heading: "tall mm", quantity: :tall })
    columns.push(Column { heading: "wide mm", quantity: :wide })
  }

  columns.push(Column { heading: "tilt", quantity: :tilt })
  columns.push(Column { heading: "glass mm³", quantity: :glass })
  columns
}

// A shape that misses a limit has a remark after its last column.
fn row(design: Design, columns: [Column], center: MeasuredShape) -> List<Text> {
  var cells = columns.map(column => cell(column.quantity, center))
  if fault(design.limits.verdict(center.measurement)) is some(remark) { cells.push(remark) }
  cells
}

fn cell(quantity: Quantity, center: MeasuredShape) -> Text {
  bottle = center.measurement
  match quantity {
    :trial => "{center.trial_number}"
    :adjusted(position) => "{millimeters(center.shape[position])}"
    :fitted => "{millimeters(bottle.fitted else panic("a fitted dimension is given a size"))}"
    :capacity => "{bottle.capacity}"
    :bore => "{bottle.bore else panic("a bottle with a pump has its bore measured")}"
    :tall => "{bottle.tall}"
    :wide => "{bottle.wide}"
    :tilt => if bottle.tilt is some(tilt) { "{tilt}" } else { "-" }
    :glass => "{bottle.glass}"
  }
}

table fault(verdict: Verdict) -> Str? {
  :too_small => "too small"
  :too_tight => "too tight"
  :too_tall  => "too tall"
  :too_wide  => "too wide"
  :tips      => "tips"
  :meets     => none
}
