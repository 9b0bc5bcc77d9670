// What the claims in fate.stet say, with each line followed forward.
part of fate

spec fn steps_to(colonies: [Colony], survey: Int, member: Int, next: Int) -> Bool {
  colonies.get(member) is some(colony)
    and history.entry_of(colony, survey) is some(entry)
    and history.passes_line(entry, member, next)
}

spec fn is_in_line(colonies: [Colony], founder: Int, survey: Int, member: Int) -> Bool {
  if survey <= 0 { return member == founder }
  any earlier in 0..colonies.size {
    is_in_line(colonies, founder, survey - 1, earlier)
      and steps_to(colonies, survey, earlier, member)
  }
}

spec fn true_fate(colonies: [Colony], founder: Int, last_survey: Int) -> Fate {
  has_survivor = any member, colony in colonies {
    is_in_line(colonies, founder, last_survey, member)
      and history.entry_of(colony, last_survey) is some(entry)
      and entry.status.is_seen()
  }

  is_empty = every member in 0..colonies.size {
    not is_in_line(colonies, founder, last_survey, member)
  }

  if has_survivor { :survived } else if is_empty { :died } else { :unknown }
}

spec fn line_has_marked(colonies: [Colony], founder: Int, survey: Int, marked: [Bool]) -> Bool {
  any member, is_marked in marked { is_marked and is_in_line(colonies, founder, survey, member) }
}

spec fn has_marked_next(colonies: [Colony], survey: Int, member: Int, marked: [Bool]) -> Bool {
  any next in 0..marked.size { marked[next] and steps_to(colonies, survey, member, next) }
}

// Each of the first `count` colonies is listed under every survey that its history has.
spec fn lists_all(lists: [List<Size>], colonies: [Colony], count: Int) -> Bool {
  every survey, list in lists {
    every index, colony in colonies {
      if index < count and history.entry_of(colony, survey) is not none {
        any listed in list { listed == index }
      }
    }
  }
}
