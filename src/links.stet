// Links the colonies known so far to the patches of a new survey.
import ./grid { Kind }
import ./patches { Grouping }

// `overlap` counts the squares that the two share, and `square` is the index of one of them.
pub data Link { colony: Size, patch: Size, overlap: Size, square: Size }

// Whether a colony and a patch are of one type, and both have the square at this index.
spec fn meet_at(
  kinds: [Kind],
  colony_at: [Size?],
  later: Grouping,
  colony: Size,
  patch: Size,
  square: Int,
) -> Bool {
  0 <= square < min(colony_at.size, later.patch_at.size)
    and colony_at[square] == colony
    and later.patch_at[square] == patch
    and colony < kinds.size
    and patch < later.patches.size
    and kinds[colony] == later.patches[patch].kind
}

// `kinds` has each colony's type, and `colony_at` has the colony last seen on each square.
pub fn find(kinds: [Kind], colony_at: [Size?], later: Grouping) -> List<Link> {
  require colony_at.size == later.patch_at.size
  claim every link in result {
    meet_at(kinds, colony_at, later, link.colony, link.patch, link.square)
  }

  claim every square in 0..colony_at.size {
    if colony_at[square] is some(colony)
        and later.patch_at[square] is some(patch)
        and meet_at(kinds, colony_at, later, colony, patch, square) {
      any link in result { link.colony == colony and link.patch == patch }
    }
  }

  var links = Map<(Size, Size), Link>()
  for square in 0..colony_at.size {
    invariant every (colony, patch), link in links {
      link.colony == colony
        and link.patch == patch
        and meet_at(kinds, colony_at, later, colony, patch, link.square)
    }

    invariant every done in 0..square {
      if colony_at[done] is some(colony)
          and later.patch_at[done] is some(patch)
          and meet_at(kinds, colony_at, later, colony, patch, done) {
        links.has((colony, patch))
      }
    }

    colony = colony_at[square] else continue
    patch = later.patch_at[square] else continue
    if kinds[colony] != later.patches[patch].kind { continue }

    edit link = links.get_or_insert((colony, patch), Link { colony, patch, overlap: 0, square })
    link.overlap += 1
  }

  links.values()
}

// The links along which colonies keep their names, by colony and by patch.
pub data Succession { of_colony: Map<Size, Link>, of_patch: Map<Size, Link> }

// The largest overlap comes first, then the older colony, then the patch that is read first.
pub fn by_strength(links: [Link]) -> List<Link> {
  links.sorted_by(link => (-link.overlap, link.colony, link.patch))
}

// Takes the links in order, and passes a name along each whose colony and patch are both free.
pub fn pass_names(links: [Link]) -> Succession {
  // A name passes only along a link, and to just one patch.
  claim every patch, link in result.of_patch {
    links.has(link) and link.patch == patch and result.of_colony.get(link.colony) == link
  }

  claim every colony, link in result.of_colony {
    link.colony == colony and result.of_patch.get(link.patch) == link
  }

  // No colony ends while a patch that it's linked to gets a new name.
  claim every link in links {
    result.of_colony.has(link.colony) or result.of_patch.has(link.patch)
  }

  var of_colony = Map<Size, Link>(), of_patch = Map<Size, Link>()
  for link in links {
    if of_colony.has(link.colony) or of_patch.has(link.patch) { continue }
    of_colony[link.colony] = link
    of_patch[link.patch] = link
  }

  Succession { of_colony, of_patch }
}
