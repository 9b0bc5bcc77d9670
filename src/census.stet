// Counts each type's colonies in a survey, and those that began or ended there.
import ./grid { Kind }
import ./history { Colony, Status }

// A row of a colony table. README.md says what each column means.
pub data Row {
  seen: Int = 0,
  unseen: Int = 0,
  found: Int = 0,
  recruited: Int = 0,
  split: Int = 0,
  merged: Int = 0,
  died: Int = 0,
}

// One survey's counts. A type with nothing to count is left out.
pub data Page { rows: Map<Kind, Row> }

// Adds up the rows of these types.
pub fn Page.total(self, kinds: [Kind]) -> Row {
  rows = kinds.map(kind => @rows.get(kind) else Row {})
  Row {
    seen: rows.sum(row => row.seen),
    unseen: rows.sum(row => row.unseen),
    found: rows.sum(row => row.found),
    recruited: rows.sum(row => row.recruited),
    split: rows.sum(row => row.split),
    merged: rows.sum(row => row.merged),
    died: rows.sum(row => row.died),
  }
}

fn Row.count(edit self, status: Status) {
  if status.is_seen() { @seen += 1 }
  match status {
    :first_seen => @found += 1
    :settled | :settled_unseen => @recruited += 1
    :broke_away => @split += 1
    :present => {}
    :out_of_sight => @unseen += 1
    :absorbed => @merged += 1
    :disappeared => @died += 1
  }
}

pub fn page(colonies: [Colony], survey: Size) -> Page {
  var rows = Map<Kind, Row>()
  for colony in colonies {
    entry = colony.entry_in(survey) else continue
    rows.get_or_insert(colony.kind, Row {}).count(entry.status)
  }

  Page { rows }
}
