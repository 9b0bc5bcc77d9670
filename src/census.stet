// Counts each type's colonies in a survey, and those that began or ended there.
part census_rules

import ./grid { Kind }
import ./history { Colony, Status }

// A row of a colony table. README.md says what each column means.
pub data Row {
  seen: Int = 0,
  unseen: Int = 0,
  found: Int = 0,
  recruited: Int = 0,
  split: Int = 0,
  merged: Int = 0,
  died: Int = 0,
}

// One survey's counts. A type with nothing to count is left out.
pub data Page { rows: Map<Kind, Row> }

// Adds up the rows of these types.
pub fn Page.total(self, kinds: [Kind]) -> Row {
  rows = kinds.map(kind => @rows.get(kind) else Row {})
  Row {
    seen: rows.sum(row => row.seen),
    unseen: rows.sum(row => row.unseen),
    found: rows.sum(row => row.found),
    recruited: rows.sum(row => row.recruited),
    split: rows.sum(row => row.split),
    merged: rows.sum(row => row.merged),
    died: rows.sum(row => row.died),
  }
}

fn Row.count(edit self, status: Status) {
  if status.is_seen() { @seen += 1 }
  match status {
    :first_seen => @found += 1
    :settled | :settled_unseen => @recruited += 1
    :broke_away => @split += 1
    :present => {}
    :out_of_sight => @unseen += 1
    :absorbed => @merged += 1
    :disappeared => @died += 1
  }
}

// Counts a colony in each survey that its history has.
fn add_colony(edit counted: List<Page>, colony: Colony) {
  proved require history.is_unbroken(colony, counted.size)
  claim adds_entries(old counted, counted, colony, colony.entries.size)

  for done, entry in colony.entries {
    invariant adds_entries(old counted, counted, colony, done)

    counted[entry.survey].rows.get_or_insert(colony.kind, Row {}).count(entry.status)
  }
}

// Returns a page for each survey.
pub fn pages(colonies: [Colony], survey_count: Size) -> List<Page> {
  proved require every colony in colonies { history.is_unbroken(colony, survey_count) }
  claim result.size == survey_count
  claim are_true_pages(result, colonies)
  claim every survey, page in result {
    every kind: Kind {
      before = if survey == 0 { Row {} } else { row_of(result[survey - 1].rows, kind) }
      follows(before, row_of(page.rows, kind))
    }
  }

  var counted = List.filled(survey_count, Page { rows: Map() })
  for done, colony in colonies {
    invariant counted.size == survey_count and are_true_pages(counted, colonies[..done])

    spec earlier = counted
    add_colony(edit counted, colony)
    proof pages_stay_true(earlier, counted, colonies, done)
  }

  counted
}
