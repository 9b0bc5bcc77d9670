// Links the colonies known so far to the groups of a new survey.
import ./groups { Grouping, Scene }

// `overlap` counts the colony's squares that the group is seen on, and `square` is the index of one
// of them.
pub data Link { colony: Size, group: Size, overlap: Size, square: Size }

// Whether a colony and a group are of one type, and the group is seen on the colony's square at
// this index.
spec fn meet_at(scene: Scene, later: Grouping, colony: Size, group: Size, square: Int) -> Bool {
  0 <= square < min(scene.squares.size, later.group_at.size)
    and scene.squares[square] is :coral(_)
    and scene.colony_at[square] == colony
    and later.group_at[square] == group
    and colony < scene.kinds.size
    and group < later.groups.size
    and scene.kinds[colony] == later.groups[group].kind
}

// Counts the colony's squares before `end` that the group is seen on.
pub spec fn count_overlap(
  scene: Scene,
  group_at: [Size?],
  colony: Size,
  group: Size,
  end: Int,
) -> Int {
  range_list(0, min(end, min(scene.squares.size, group_at.size))).count(at => {
    scene.squares[at] is :coral(_) and scene.colony_at[at] == colony and group_at[at] == group
  })
}

// `later` has the scene's groups.
pub fn find(scene: Scene, later: Grouping) -> List<Link> {
  require scene.squares.size == later.group_at.size
  claim every link in result { meet_at(scene, later, link.colony, link.group, link.square) }

  claim every square in 0..scene.squares.size {
    if scene.colony_at[square] is some(colony)
        and later.group_at[square] is some(group)
        and meet_at(scene, later, colony, group, square) {
      any link in result { link.colony == colony and link.group == group }
    }
  }

  // A colony and a group have just one link, which counts all of their overlap.
  claim result.all_distinct(link => (link.colony, link.group))
  claim every link in result {
    link.overlap
      == count_overlap(scene, later.group_at, link.colony, link.group, scene.squares.size)
  }

  var links = Map<(Size, Size), Link>()
  for square in 0..scene.squares.size {
    invariant every (colony, group), link in links {
      link.colony == colony
        and link.group == group
        and meet_at(scene, later, colony, group, link.square)
    }

    invariant every done in 0..square {
      if scene.colony_at[done] is some(colony)
          and later.group_at[done] is some(group)
          and meet_at(scene, later, colony, group, done) {
        links.has((colony, group))
      }
    }

    invariant every colony in 0..scene.kinds.size {
      every group in 0..later.groups.size {
        if scene.kinds[colony] == later.groups[group].kind {
          (links.get((colony, group))?.overlap else 0)
            == count_overlap(scene, later.group_at, colony, group, square)
        }
      }
    }

    if scene.squares[square] is not :coral(_) { continue }
    colony = scene.colony_at[square] else continue
    group = later.group_at[square] else continue
    if scene.kinds[colony] != later.groups[group].kind { continue }

    edit link = links.get_or_insert((colony, group), Link { colony, group, overlap: 0, square })
    link.overlap += 1
  }

  links.values()
}

// The links along which colonies keep their names, by colony and by group.
pub data Succession { of_colony: Map<Size, Link>, of_group: Map<Size, Link> }

// The largest overlap comes first, then the older colony, then the group that is read first.
pub spec fn is_stronger(one: Link, other: Link) -> Bool {
  if one.overlap != other.overlap { return one.overlap > other.overlap }
  if one.colony != other.colony { one.colony < other.colony } else { one.group < other.group }
}

spec fn has_strongest_first(links: [Link]) -> Bool {
  every j in 0..links.size {
    every i in 0..j { not is_stronger(links[j], links[i]) }
  }
}

pub fn by_strength(links: [Link]) -> List<Link> {
  claim is_permutation(result, links) and has_strongest_first(result)

  links.sorted_by(link => (-link.overlap, link.colony, link.group))
}

// A name passes only along a link, and to just one group. No colony ends while a group that it's
// linked to gets a new name.
pub spec fn passes_along(names: Succession, links: [Link]) -> Bool {
  (every group, link in names.of_group {
    links.has(link) and link.group == group and names.of_colony.get(link.colony) == link
  })
    and (every colony, link in names.of_colony {
      link.colony == colony and names.of_group.get(link.group) == link
    })
    and every link in links {
      names.of_colony.has(link.colony) or names.of_group.has(link.group)
    }
}

// Takes the links in order, and passes a name along each whose colony and group are both free.
pub fn pass_names(links: [Link]) -> Succession {
  proved require has_strongest_first(links)
  claim passes_along(result, links)

  // A link carries a name, unless a stronger link of its colony or its group does.
  claim every link in links {
    (result.of_colony.get(link.colony) is some(kept) and not is_stronger(link, kept))
      or (result.of_group.get(link.group) is some(kept) and not is_stronger(link, kept))
  }

  var of_colony = Map<Size, Link>(), of_group = Map<Size, Link>()
  for done, link in links {
    invariant every _, kept in of_colony { links[..done].has(kept) }
    invariant every _, kept in of_group { links[..done].has(kept) }
    invariant every taken in links[..done] {
      (of_colony.get(taken.colony) is some(kept) and not is_stronger(taken, kept))
        or (of_group.get(taken.group) is some(kept) and not is_stronger(taken, kept))
    }

    if of_colony.has(link.colony) or of_group.has(link.group) { continue }
    of_colony[link.colony] = link
    of_group[link.group] = link
  }

  Succession { of_colony, of_group }
}
