// Follows the line of each colony of the first survey, through splits and merges, to its fate.
import ./grid { Kind }
import ./history { Colony }

pub type Fate = survived | unknown | died

// Whether the step into this survey takes a line from `member` to a colony that's marked.
fn steps_to_marked(colonies: [Colony], survey: Size, member: Size, marked: [Bool]) -> Bool {
  entry = colonies[member].entry_in(survey) else return false
  (entry.status is :present | :out_of_sight and marked[member])
    or entry.ties.any(
      tie => tie.relation is :split_off | :merged_into | :gave_part and marked[tie.other]
    )
}

// Returns whether each colony's line ends with one that's marked. Lines can share most of their
// members, so going forward along each would take quadratic time. This goes back along all at once.
fn trace_back(colonies: [Colony], last_survey: Size, marked: [Bool]) -> List<Bool> {
  var leads_there = copy marked
  for survey in reverse 1..last_survey + 1 {
    leads_there = List.filled_by(
      colonies.size,
      member => steps_to_marked(colonies, survey, member, leads_there),
    )
  }

  leads_there
}

// Counts the colonies of the first survey by type and fate. A count of 0 is left out.
pub fn count(colonies: [Colony], last_survey: Size) -> Map<(Kind, Fate), Int> {
  is_seen =
    colonies.map(colony => colony.entry_in(last_survey) is some(entry) and entry.status.is_seen())
  ends_seen = trace_back(colonies, last_survey, is_seen)
  lasts = trace_back(colonies, last_survey, List.filled(colonies.size, true))

  var counts = Map<(Kind, Fate), Int>()
  for index, colony in colonies {
    if colony.entry_in(0) is none { continue }
    fate: Fate = if ends_seen[index] { :survived } else if lasts[index] { :unknown } else { :died }
    counts.increment((colony.kind, fate))
  }

  counts
}
