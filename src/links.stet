// Links the colonies known so far to the patches of a new survey.
import ./patches { Grouping, Scene }

// `overlap` counts the colony's squares that the patch is seen on, and `square` is the index of one
// of them.
pub data Link { colony: Size, patch: Size, overlap: Size, square: Size }

// Whether a colony and a patch are of one type, and the patch is seen on the colony's square at
// this index.
spec fn meet_at(scene: Scene, later: Grouping, colony: Size, patch: Size, square: Int) -> Bool {
  0 <= square < min(scene.squares.size, later.patch_at.size)
    and scene.squares[square] is :coral(_)
    and scene.colony_at[square] == colony
    and later.patch_at[square] == patch
    and colony < scene.kinds.size
    and patch < later.patches.size
    and scene.kinds[colony] == later.patches[patch].kind
}

// Counts the colony's squares before `end` that the patch is seen on.
pub spec fn count_overlap(
  scene: Scene,
  patch_at: [Size?],
  colony: Size,
  patch: Size,
  end: Int,
) -> Int {
  range_list(0, min(end, min(scene.squares.size, patch_at.size))).count(at => {
    scene.squares[at] is :coral(_) and scene.colony_at[at] == colony and patch_at[at] == patch
  })
}

// `later` has the scene's patches.
pub fn find(scene: Scene, later: Grouping) -> List<Link> {
  require scene.squares.size == later.patch_at.size
  claim every link in result { meet_at(scene, later, link.colony, link.patch, link.square) }

  claim every square in 0..scene.squares.size {
    if scene.colony_at[square] is some(colony)
        and later.patch_at[square] is some(patch)
        and meet_at(scene, later, colony, patch, square) {
      any link in result { link.colony == colony and link.patch == patch }
    }
  }

  // A colony and a patch have just one link, which counts all of their overlap.
  claim result.all_distinct(link => (link.colony, link.patch))
  claim every link in result {
    link.overlap
      == count_overlap(scene, later.patch_at, link.colony, link.patch, scene.squares.size)
  }

  var links = Map<(Size, Size), Link>()
  for square in 0..scene.squares.size {
    invariant every (colony, patch), link in links {
      link.colony == colony
        and link.patch == patch
        and meet_at(scene, later, colony, patch, link.square)
    }

    invariant every done in 0..square {
      if scene.colony_at[done] is some(colony)
          and later.patch_at[done] is some(patch)
          and meet_at(scene, later, colony, patch, done) {
        links.has((colony, patch))
      }
    }

    invariant every colony in 0..scene.kinds.size {
      every patch in 0..later.patches.size {
        if scene.kinds[colony] == later.patches[patch].kind {
          (links.get((colony, patch))?.overlap else 0)
            == count_overlap(scene, later.patch_at, colony, patch, square)
        }
      }
    }

    if scene.squares[square] is not :coral(_) { continue }
    colony = scene.colony_at[square] else continue
    patch = later.patch_at[square] else continue
    if scene.kinds[colony] != later.patches[patch].kind { continue }

    edit link = links.get_or_insert((colony, patch), Link { colony, patch, overlap: 0, square })
    link.overlap += 1
  }

  links.values()
}

// The links along which colonies keep their names, by colony and by patch.
pub data Succession { of_colony: Map<Size, Link>, of_patch: Map<Size, Link> }

// The largest overlap comes first, then the older colony, then the patch that is read first.
pub spec fn is_stronger(one: Link, other: Link) -> Bool {
  if one.overlap != other.overlap { return one.overlap > other.overlap }
  if one.colony != other.colony { one.colony < other.colony } else { one.patch < other.patch }
}

spec fn has_strongest_first(links: [Link]) -> Bool {
  every j in 0..links.size {
    every i in 0..j { not is_stronger(links[j], links[i]) }
  }
}

pub fn by_strength(links: [Link]) -> List<Link> {
  claim is_permutation(result, links) and has_strongest_first(result)

  links.sorted_by(link => (-link.overlap, link.colony, link.patch))
}

// A name passes only along a link, and to just one patch. No colony ends while a patch that it's
// linked to gets a new name.
pub spec fn passes_along(names: Succession, links: [Link]) -> Bool {
  (every patch, link in names.of_patch {
    links.has(link) and link.patch == patch and names.of_colony.get(link.colony) == link
  })
    and (every colony, link in names.of_colony {
      link.colony == colony and names.of_patch.get(link.patch) == link
    })
    and every link in links {
      names.of_colony.has(link.colony) or names.of_patch.has(link.patch)
    }
}

// Takes the links in order, and passes a name along each whose colony and patch are both free.
pub fn pass_names(links: [Link]) -> Succession {
  proved require has_strongest_first(links)
  claim passes_along(result, links)

  // A link carries a name, unless a stronger link of its colony or its patch does.
  claim every link in links {
    (result.of_colony.get(link.colony) is some(kept) and not is_stronger(link, kept))
      or (result.of_patch.get(link.patch) is some(kept) and not is_stronger(link, kept))
  }

  var of_colony = Map<Size, Link>(), of_patch = Map<Size, Link>()
  for done, link in links {
    invariant every _, kept in of_colony { links[..done].has(kept) }
    invariant every _, kept in of_patch { links[..done].has(kept) }
    invariant every taken in links[..done] {
      (of_colony.get(taken.colony) is some(kept) and not is_stronger(taken, kept))
        or (of_patch.get(taken.patch) is some(kept) and not is_stronger(taken, kept))
    }

    if of_colony.has(link.colony) or of_patch.has(link.patch) { continue }
    of_colony[link.colony] = link
    of_patch[link.patch] = link
  }

  Succession { of_colony, of_patch }
}
