// Accounts for each type's cover through a whole series, including what changed under silt.
part ledger_rules

import ./grid { Kind, Square }
import ./history { Colony }
import ./readings { last_reading, reading }
import ./site { Layer, Site }

// A row of a cover table, in squares. README.md says what each column means.
pub data Row {
  seen: Int = 0,
  unseen: Int = 0,
  found: Int = 0,
  gained: Int = 0,
  lost: Int = 0,
  late_gain: Int = 0,
  late_loss: Int = 0,
}

// One survey's counts. A type with nothing to count is left out.
pub data Page { readable: Size, rows: Map<Kind, Row> }

// Adds up the rows of these types.
pub fn Page.total(self, kinds: [Kind]) -> Row {
  rows = kinds.map(kind => @rows.get(kind) else Row {})
  Row {
    seen: rows.sum(row => row.seen),
    unseen: rows.sum(row => row.unseen),
    found: rows.sum(row => row.found),
    gained: rows.sum(row => row.gained),
    lost: rows.sum(row => row.lost),
    late_gain: rows.sum(row => row.late_gain),
    late_loss: rows.sum(row => row.late_loss),
  }
}

// Counts one square, given its last reading and what it showed in the survey just before.
fn add_square(edit rows: Map<Kind, Row>, last: Square, before: Square, now: Square) {
  claim every kind: Kind {
    adds_square(row_of(old rows, kind), row_of(rows, kind), kind, last, before, now)
  }

  is_late = before is :unreadable
  if now is :coral(kind) {
    edit row = rows.get_or_insert(kind, Row {})
    row.seen += 1
    if last is :unreadable {
      row.found += 1
    } else if last != now {
      if is_late { row.late_gain += 1 } else { row.gained += 1 }
    }
  }

  if last is :coral(kind) and last != now {
    edit row = rows.get_or_insert(kind, Row {})
    if now is :unreadable {
      row.unseen += 1
    } else if is_late {
      row.late_loss += 1
    } else {
      row.lost += 1
    }
  }
}

// `last` has the last readings before this survey.
fn count_page(layers: [Layer], survey: Size, last: [Square]) -> Page {
  require survey < layers.size, last.size == layers[survey].squares.size
  proved require readings.are_last(last, layers, survey)
  claim is_true_page(result, layers, survey, last.size)

  var readable = 0, rows = Map<Kind, Row>()
  for at, now in layers[survey].squares {
    invariant every kind: Kind { is_true_row(row_of(rows, kind), kind, layers, survey, at) }

    if now is not :unreadable { readable += 1 }
    before: Square = if survey == 0 { :unreadable } else { layers[survey - 1].squares[at] }
    spec earlier = rows
    add_square(edit rows, last[at], before, now)
    prove every kind: Kind {
      is_true_row(row_of(rows, kind), kind, layers, survey, at + 1)
    } by {
      row_stays_true(row_of(earlier, kind), row_of(rows, kind), kind, layers, survey, at)
    }
  }

  Page { readable, rows }
}

// Returns a page for each survey.
pub fn pages(site: Site) -> List<Page> {
  claim result.size == site.layers.size
  claim every survey, page in result { is_true_page(page, site.layers, survey, site.frame.area()) }
  claim every survey, page in result {
    every kind: Kind {
      follows(
        if survey == 0 { Row {} } else { row_of(result[survey - 1].rows, kind) },
        row_of(page.rows, kind),
      )
    }
  }

  // Silt alone, coming or going, is never a gain or a loss.
  claim if readings.never_change(site.layers) {
    every page in result {
      every kind: Kind { shows_no_change(row_of(page.rows, kind)) }
    }
  }

  var last = List.filled(site.frame.area(), Square.unreadable), counted = List<Page>()
  for survey, layer in site.layers {
    invariant last.size == site.frame.area() and readings.are_last(last, site.layers, survey)
    invariant counted.size == survey
    invariant every done, page in counted { is_true_page(page, site.layers, done, last.size) }

    counted.push(count_page(site.layers, survey, last))
    readings.update(edit last, layer.squares)
  }

  prove every survey, page in counted {
    every kind: Kind {
      if readings.never_change(site.layers) { shows_no_change(row_of(page.rows, kind)) }
    }
  } by {
    silt_is_no_change(row_of(page.rows, kind), kind, site.layers, survey, last.size)
  }

  counted
}

// Returns a share in tenths of a percent. Halves are rounded up.
pub fn per_mille(part: Int, whole: Size) -> Int {
  require part >= 0, whole > 0
  claim -whole < 2 * (result * whole - 1000 * part) <= whole

  (2000 * part + whole) / (2 * whole)
}
