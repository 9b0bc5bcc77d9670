// Follows the line of each colony of the first survey, through splits and merges, to its fate.
part fate_rules

import ./grid { Kind }
import ./history { Colony }

pub type Fate = survived | unknown | died

// Whether the step into this survey takes a line from `member` to a colony that's marked.
fn steps_to_marked(colonies: [Colony], survey: Size, member: Size, marked: [Bool]) -> Bool {
  claim result == has_marked_next(colonies, survey, member, marked)

  entry = colonies[member].entry_in(survey) else return false
  (entry.status is :present | :out_of_sight and marked[member])
    or entry.ties.any(
      tie => tie.relation is :split_off | :merged_into | :gave_part and marked[tie.other]
    )
}

// Marks the colonies that step to a marked one. `listed` has all whose histories have this survey.
fn step_back(colonies: [Colony], survey: Size, listed: [Size], marked: [Bool]) -> List<Bool> {
  proved require every member, colony in colonies {
    history.entry_of(colony, survey) is none or listed.has(member)
  }

  claim result.size == colonies.size
  claim every member, is_marked in result {
    is_marked == has_marked_next(colonies, survey, member, marked)
  }

  var earlier = List.filled(colonies.size, false)
  for member in listed {
    earlier[member] = steps_to_marked(colonies, survey, member, marked)
  }

  earlier
}

// Returns, for each survey, the colonies whose histories have it.
fn list_by_survey(colonies: [Colony], survey_count: Size) -> List<List<Size>> {
  claim result.size == survey_count and lists_all(result, colonies, colonies.size)

  var lists = List.filled(survey_count, List<Size>())
  for index, colony in colonies {
    start = colony.entries[0].survey
    for survey in start..start + colony.entries.size { lists[survey].push(index) }
  }

  lists
}

// Returns whether each colony's line ends with one that's marked. Lines can share most of their
// members, so going forward along each would take quadratic time. This goes back along all at once.
fn trace_back(colonies: [Colony], last_survey: Size, marked: [Bool]) -> List<Bool> {
  require marked.size == colonies.size
  claim result.size == colonies.size
  claim every founder, leads_there in result {
    leads_there == line_has_marked(colonies, founder, last_survey, marked)
  }

  by_survey = list_by_survey(colonies, last_survey + 1)
  var leads_there = copy marked
  for survey in reverse 0..last_survey {
    invariant every founder in 0..colonies.size {
      line_has_marked(colonies, founder, survey, leads_there)
        == line_has_marked(colonies, founder, last_survey, marked)
    }

    leads_there = step_back(colonies, survey + 1, by_survey[survey + 1], leads_there)
  }

  leads_there
}

// Returns the fate of each colony of the first survey, and none for those that came later.
fn fates(colonies: [Colony], last_survey: Size) -> List<Fate?> {
  claim result.size == colonies.size
  claim every founder, colony in colonies {
    match result[founder] {
      some(fate) => history.entry_of(colony, 0) is not none
        and fate == true_fate(colonies, founder, last_survey)
      none => history.entry_of(colony, 0) is none
    }
  }

  is_seen =
    colonies.map(colony => colony.entry_in(last_survey) is some(entry) and entry.status.is_seen())
  ends_seen = trace_back(colonies, last_survey, is_seen)
  has_line = trace_back(colonies, last_survey, List.filled(colonies.size, true))
  List.filled_by(colonies.size, index => {
    if colonies[index].entry_in(0) is none { return none }
    if ends_seen[index] { :survived } else if has_line[index] { :unknown } else { :died }
  })
}

// Counts the colonies of the first survey by type and fate. A count of 0 is left out.
pub fn count(colonies: [Colony], last_survey: Size) -> Map<(Kind, Fate), Int> {
  var counts = Map<(Kind, Fate), Int>()
  for index, outcome in fates(colonies, last_survey) {
    if outcome is some(fate) { counts.increment((colonies[index].kind, fate)) }
  }

  counts
}
