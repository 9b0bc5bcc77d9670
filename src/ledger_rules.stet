// What the claims in ledger.stet say, and then their lemmas. Each count is over the squares before
// `end`.
part of ledger

spec fn row_of(rows: Map<Kind, Row>, kind: Kind) -> Row { rows.get(kind) else Row {} }

// Counts the squares that pass a test of their last reading, the survey just before, and this one.
spec fn count_squares(
  layers: [Layer],
  survey: Int,
  end: Int,
  passes: fn(Square, Square, Square) -> Bool,
) -> Int {
  range_list(0, end).count(at => {
    passes(
      last_reading(layers, survey, at),
      reading(layers, survey - 1, at),
      reading(layers, survey, at),
    )
  })
}

// The square was read, and didn't show this type.
spec fn lacks(square: Square, kind: Kind) -> Bool {
  square is not :unreadable and square != :coral(kind)
}

// Each number is the true count, as README.md defines it.
spec fn is_exact(row: Row, kind: Kind, layers: [Layer], survey: Int, end: Int) -> Bool {
  own = Square.coral(kind)
  row.seen == count_squares(layers, survey, end, (_, _, now) => now == own)
    and row.unseen
      == count_squares(layers, survey, end, (last, _, now) => last == own and now is :unreadable)
    and row.found
      == count_squares(layers, survey, end, (last, _, now) => last is :unreadable and now == own)
    and row.gained
      == count_squares(layers, survey, end, (_, before, now) => lacks(before, kind) and now == own)
    and row.lost
      == count_squares(layers, survey, end, (_, before, now) => before == own and lacks(now, kind))
    and row.late_gain == count_squares(layers, survey, end, (last, before, now) => {
      before is :unreadable and lacks(last, kind) and now == own
    })
    and row.late_loss == count_squares(layers, survey, end, (last, before, now) => {
      before is :unreadable and last == own and lacks(now, kind)
    })
}

// Counts the squares that last showed this type, in the first `count` layers.
spec fn known_cover(kind: Kind, layers: [Layer], count: Int, end: Int) -> Int {
  range_list(0, end).count(at => last_reading(layers, count, at) == :coral(kind))
}

// The gains and losses are just the changes between two successive readings of a square, each
// counted once. With what was found, they lead from the cover known before to that known now.
spec fn accounts_for_all(row: Row, kind: Kind, layers: [Layer], survey: Int, end: Int) -> Bool {
  own = Square.coral(kind)
  gains = count_squares(layers, survey, end, (last, _, now) => lacks(last, kind) and now == own)
  losses = count_squares(layers, survey, end, (last, _, now) => last == own and lacks(now, kind))
  row.gained + row.late_gain == gains
    and row.lost + row.late_loss == losses
    and row.seen + row.unseen == known_cover(kind, layers, survey, end) + row.found + gains - losses
    and row.seen + row.unseen == known_cover(kind, layers, survey + 1, end)
}

spec fn is_true_row(row: Row, kind: Kind, layers: [Layer], survey: Int, end: Int) -> Bool {
  is_exact(row, kind, layers, survey, end) and accounts_for_all(row, kind, layers, survey, end)
}

spec fn is_true_page(page: Page, layers: [Layer], survey: Int, end: Int) -> Bool {
  page.readable == count_squares(layers, survey, end, (_, _, now) => now is not :unreadable)
    and every kind: Kind {
      is_true_row(row_of(page.rows, kind), kind, layers, survey, end)
    }
}

spec fn follows(before: Row, row: Row) -> Bool {
  change = row.found + row.gained + row.late_gain - row.lost - row.late_loss
  row.seen + row.unseen == before.seen + before.unseen + change
}

spec fn shows_no_change(row: Row) -> Bool {
  row.gained == 0 and row.lost == 0 and row.late_gain == 0 and row.late_loss == 0
}

// The rows that are printed are totals, of one type or of all. An empty page stands for the start.
pub proof fn totals_follow(before: Page, page: Page, kinds: [Kind]) {
  require every kind: Kind { follows(row_of(before.rows, kind), row_of(page.rows, kind)) }
  claim follows(before.total(kinds), page.total(kinds))
}

spec fn is_told(row: Row, colonies: [Colony], kind: Kind, survey: Int) -> Bool {
  row.late_gain == colonies.sum(colony => history.late_figure(colony, kind, survey, :gain))
    and row.late_loss == colonies.sum(colony => history.late_figure(colony, kind, survey, :loss))
}

proof fn late_squares_agree(layers: [Layer], kind: Kind, survey: Size, end: Size) {
  claim every row: Row {
    every colonies: [Colony] {
      if is_exact(row, kind, layers, survey, end)
          and history.tells_late(colonies, layers, end, kind, survey, :gain)
          and history.tells_late(colonies, layers, end, kind, survey, :loss) {
        is_told(row, colonies, kind, survey)
      }
    }
  }
}

// For each type and survey, the `while hidden` figures in the histories add up to the late gains
// and losses here.
pub proof fn histories_add_up(site: Site, survey: Size, kind: Kind) {
  require survey < site.layers.size, site.layers[survey].squares.size == site.frame.area()
  claim if pages(site) returns counted and history.follow(site) returns colonies {
    is_told(row_of(counted[survey].rows, kind), colonies, kind, survey)
  }

  late_squares_agree(site.layers, kind, survey, site.frame.area())
}

spec fn one_if(holds: Bool) -> Int {
  if holds { 1 } else { 0 }
}

spec fn adds_square(
  row: Row,
  next: Row,
  kind: Kind,
  last: Square,
  before: Square,
  now: Square,
) -> Bool {
  own = Square.coral(kind)
  is_gain = lacks(last, kind) and now == own
  is_loss = last == own and lacks(now, kind)
  is_late = before is :unreadable
  next.seen == row.seen + one_if(now == own)
    and next.unseen == row.unseen + one_if(last == own and now is :unreadable)
    and next.found == row.found + one_if(last is :unreadable and now == own)
    and next.gained == row.gained + one_if(is_gain and not is_late)
    and next.lost == row.lost + one_if(is_loss and not is_late)
    and next.late_gain == row.late_gain + one_if(is_gain and is_late)
    and next.late_loss == row.late_loss + one_if(is_loss and is_late)
}

proof fn row_stays_true(row: Row, next: Row, kind: Kind, layers: [Layer], survey: Size, at: Size) {
  require survey < layers.size, is_true_row(row, kind, layers, survey, at)
  require adds_square(
    row,
    next,
    kind,
    last_reading(layers, survey, at),
    reading(layers, survey - 1, at),
    reading(layers, survey, at),
  )
  claim is_true_row(next, kind, layers, survey, at + 1)
}

proof fn silt_is_no_change(row: Row, kind: Kind, layers: [Layer], survey: Size, end: Size) {
  require survey < layers.size,
    is_true_row(row, kind, layers, survey, end),
    readings.never_change(layers)
  claim shows_no_change(row)

  prove every at in 0..end {
    (last, now) = (last_reading(layers, survey, at), reading(layers, survey, at))
    last is :unreadable or now is :unreadable or last == now
  }
}
