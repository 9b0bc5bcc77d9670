// Accounts for each type's cover through a whole series, including what changed under silt.
import ./grid { Kind, Square }
import ./readings
import ./site { Site }

// A row of a cover table, in squares. README.md says what each column means.
pub data Row {
  seen: Int = 0,
  unseen: Int = 0,
  found: Int = 0,
  gained: Int = 0,
  lost: Int = 0,
  late_gain: Int = 0,
  late_loss: Int = 0,
}

// One survey's counts. A type with nothing to count is left out.
pub data Page { readable: Size, rows: Map<Kind, Row> }

// Adds up the rows of these types.
pub fn Page.total(self, kinds: [Kind]) -> Row {
  rows = kinds.map(kind => @rows.get(kind) else Row {})
  Row {
    seen: rows.sum(row => row.seen),
    unseen: rows.sum(row => row.unseen),
    found: rows.sum(row => row.found),
    gained: rows.sum(row => row.gained),
    lost: rows.sum(row => row.lost),
    late_gain: rows.sum(row => row.late_gain),
    late_loss: rows.sum(row => row.late_loss),
  }
}

// Counts the survey that shows `now`, given the last readings and the survey just before.
fn count_page(last: [Square], before: [Square], now: [Square]) -> Page {
  require last.size == now.size, before.size == now.size

  var rows = Map<Kind, Row>()
  for at, square in now {
    is_late = before[at] is :unreadable
    if square is :coral(kind) {
      edit row = rows.get_or_insert(kind, Row {})
      row.seen += 1
      if last[at] is :unreadable {
        row.found += 1
      } else if last[at] != square {
        if is_late { row.late_gain += 1 } else { row.gained += 1 }
      }
    }

    if last[at] is :coral(kind) and last[at] != square {
      edit row = rows.get_or_insert(kind, Row {})
      if square is :unreadable {
        row.unseen += 1
      } else if is_late {
        row.late_loss += 1
      } else {
        row.lost += 1
      }
    }
  }

  Page { readable: now.count(square => square is not :unreadable), rows }
}

// Returns a page for each survey.
pub fn pages(site: Site) -> List<Page> {
  unseen = List.filled(site.frame.area(), Square.unreadable)
  var last = copy unseen, counted = List<Page>()
  for index, layer in site.layers {
    before = if index == 0 { unseen[..] } else { site.layers[index - 1].squares[..] }
    counted.push(count_page(last, before, layer.squares))
    readings.update(edit last, layer.squares)
  }

  counted
}

// Returns a share in tenths of a percent. Halves are rounded up.
pub fn per_mille(part: Int, whole: Size) -> Int {
  require part >= 0, whole > 0

  (2000 * part + whole) / (2 * whole)
}
