// What the claims in census.stet say, and then their lemmas.
part of census

spec fn row_of(rows: Map<Kind, Row>, kind: Kind) -> Row { rows.get(kind) else Row {} }

// Counts the colonies of one type whose status in this survey passes a test.
spec fn count_colonies(
  colonies: [Colony],
  kind: Kind,
  survey: Int,
  passes: fn(Status) -> Bool,
) -> Int {
  colonies.count(colony => {
    colony.kind == kind and history.entry_of(colony, survey) is some(entry) and passes(entry.status)
  })
}

spec fn is_exact(row: Row, kind: Kind, colonies: [Colony], survey: Int) -> Bool {
  row.seen == count_colonies(colonies, kind, survey, status => status.is_seen())
    and row.unseen == count_colonies(colonies, kind, survey, status => status is :out_of_sight)
    and row.found == count_colonies(colonies, kind, survey, status => status is :first_seen)
    and row.recruited
      == count_colonies(colonies, kind, survey, status => status is :settled | :settled_unseen)
    and row.split == count_colonies(colonies, kind, survey, status => status is :broke_away)
    and row.merged == count_colonies(colonies, kind, survey, status => status is :absorbed)
    and row.died == count_colonies(colonies, kind, survey, status => status is :disappeared)
}

spec fn count_living(colonies: [Colony], kind: Kind, survey: Int) -> Int {
  count_colonies(colonies, kind, survey, status => status is not :absorbed | :disappeared)
}

// The colony lived in the survey before just if it has an entry in this one that isn't its first.
spec fn carries_on(colony: Colony, survey: Int) -> Bool {
  (history.entry_of(colony, survey - 1) is some(was) and was.status is not :absorbed | :disappeared)
    == (history.entry_of(colony, survey) is some(now)
      and now.status is :present | :out_of_sight | :absorbed | :disappeared)
}

spec fn net_change(row: Row) -> Int {
  row.found + row.recruited + row.split - row.merged - row.died
}

// The row is exact, and leads from the colonies that lived in the survey before to those that do
// now.
spec fn is_true_row(row: Row, kind: Kind, colonies: [Colony], survey: Int) -> Bool {
  is_exact(row, kind, colonies, survey)
    and row.seen + row.unseen == count_living(colonies, kind, survey - 1) + net_change(row)
    and row.seen + row.unseen == count_living(colonies, kind, survey)
}

spec fn are_true_pages(counted: [Page], colonies: [Colony]) -> Bool {
  every survey, page in counted {
    every kind: Kind { is_true_row(row_of(page.rows, kind), kind, colonies, survey) }
  }
}

spec fn follows(before: Row, row: Row) -> Bool {
  row.seen + row.unseen == before.seen + before.unseen + net_change(row)
}

// The rows that are printed are totals, of one type or of all. An empty page stands for the start.
pub proof fn totals_follow(before: Page, page: Page, kinds: [Kind]) {
  require every kind: Kind { follows(row_of(before.rows, kind), row_of(page.rows, kind)) }
  claim follows(before.total(kinds), page.total(kinds))
}

spec fn adds_status(row: Row, next: Row, status: Status) -> Bool {
  next.seen == row.seen + Int(status.is_seen())
    and next.unseen == row.unseen + Int(status is :out_of_sight)
    and next.found == row.found + Int(status is :first_seen)
    and next.recruited == row.recruited + Int(status is :settled | :settled_unseen)
    and next.split == row.split + Int(status is :broke_away)
    and next.merged == row.merged + Int(status is :absorbed)
    and next.died == row.died + Int(status is :disappeared)
}

// The only change is that the colony's first `count` entries have been counted.
spec fn adds_entries(before: [Page], after: [Page], colony: Colony, count: Int) -> Bool {
  first = colony.entries.first() else return false
  after.size == before.size and every survey, page in before {
    every kind: Kind {
      (row, next) = (row_of(page.rows, kind), row_of(after[survey].rows, kind))
      if kind == colony.kind
          and survey < first.survey + count
          and history.entry_of(colony, survey) is some(entry) {
        adds_status(row, next, entry.status)
      } else {
        next == row
      }
    }
  }
}

proof fn pages_stay_true(before: [Page], after: [Page], colonies: [Colony], done: Size) {
  require done < colonies.size, history.is_unbroken(colonies[done], before.size)
  require are_true_pages(before, colonies[..done])
  require adds_entries(before, after, colonies[done], colonies[done].entries.size)
  claim are_true_pages(after, colonies[..done + 1])

  prove every survey in 0..before.size { carries_on(colonies[done], survey) }
}
