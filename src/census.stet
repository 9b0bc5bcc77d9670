// Counts each type's colonies in a survey, and those that began or ended there.
part census_rules

import ./grid { Kind }
import ./history { Colony, Status }

// A row of a colony table. README.md says what each column means.
pub data Row {
  seen: Int = 0,
  unseen: Int = 0,
  found: Int = 0,
  recruited: Int = 0,
  split: Int = 0,
  merged: Int = 0,
  died: Int = 0,
}

// One survey's counts. A type with nothing to count is left out.
pub data Page { rows: Map<Kind, Row> }

// Adds up the rows of these types.
pub fn Page.total(self, kinds: [Kind]) -> Row {
  rows = kinds.map(kind => @rows.get(kind) else Row {})
  Row {
    seen: rows.sum(row => row.seen),
    unseen: rows.sum(row => row.unseen),
    found: rows.sum(row => row.found),
    recruited: rows.sum(row => row.recruited),
    split: rows.sum(row => row.split),
    merged: rows.sum(row => row.merged),
    died: rows.sum(row => row.died),
  }
}

fn Row.count(edit self, status: Status) {
  if status.is_seen() { @seen += 1 }
  match status {
    :first_seen => @found += 1
    :settled | :settled_unseen => @recruited += 1
    :broke_away => @split += 1
    :present => {}
    :out_of_sight => @unseen += 1
    :absorbed => @merged += 1
    :disappeared => @died += 1
  }
}

fn count_page(colonies: [Colony], survey: Size) -> Page {
  proved require every colony in colonies { carries_on(colony, survey) }
  claim every kind: Kind {
    is_true_row(row_of(result.rows, kind), kind, colonies, survey)
  }

  var rows = Map<Kind, Row>()
  for done, colony in colonies {
    invariant every kind: Kind {
      is_true_row(row_of(rows, kind), kind, colonies[..done], survey)
    }

    entry = colony.entry_in(survey) else continue
    rows.get_or_insert(colony.kind, Row {}).count(entry.status)
  }

  Page { rows }
}

// Returns a page for each survey.
pub fn pages(colonies: [Colony], survey_count: Size) -> List<Page> {
  proved require every colony in colonies { history.is_unbroken(colony, survey_count) }
  claim result.size == survey_count
  claim every survey, page in result {
    every kind: Kind { is_true_row(row_of(page.rows, kind), kind, colonies, survey) }
  }

  claim every survey, page in result {
    every kind: Kind {
      before = if survey == 0 { Row {} } else { row_of(result[survey - 1].rows, kind) }
      follows(before, row_of(page.rows, kind))
    }
  }

  List.filled_by(survey_count, survey => count_page(colonies, survey))
}
