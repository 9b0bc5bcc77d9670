// Why it's enough to align each map with one set of marks, which stands for all the earlier maps.
part of site

// `marks` has just the pins of the maps that have been placed, each where all of them put it.
spec fn are_the_marks(marks: Map<Pin, Point>, surveys: [Survey], placements: [Placement]) -> Bool {
  placements.size <= surveys.size
    and (every pin: Pin { marks.has(pin) == was_shown(surveys, placements.size, pin) })
    and every i, placement in placements {
      every pin, from in surveys[i].pins {
        marks.get(pin) is some(to) and lands(placement, from, to)
      }
    }
}

// So the next map fits the earlier ones just if it fits their marks.
proof fn marks_stand_for_maps(marks: Map<Pin, Point>, surveys: [Survey], placements: [Placement]) {
  require placements.size < surveys.size, are_the_marks(marks, surveys, placements)

  spec pins = surveys[placements.size].pins
  claim every placement: Placement {
    fits_earlier(surveys, placements, placements.size, placement)
      == (count_shared(pins, marks) >= 2 and hits_marks(placement, pins, marks))
  }
}

// `marks` has the pins where the placement puts them, and is otherwise as it was `before`.
spec fn are_added(
  before: Map<Pin, Point>,
  pins: Map<Pin, Point>,
  placement: Placement,
  marks: Map<Pin, Point>,
) -> Bool {
  every pin: Pin {
    match pins.get(pin) {
      some(from) => marks.get(pin) is some(to) and lands(placement, from, to)
      none => marks.get(pin) == before.get(pin)
    }
  }
}

// A map that fits adds its new pins, and moves no mark.
proof fn marks_carry_on(
  before: Map<Pin, Point>,
  marks: Map<Pin, Point>,
  surveys: [Survey],
  placements: [Placement],
  placement: Placement,
) {
  require placements.size < surveys.size, are_the_marks(before, surveys, placements)
  require hits_marks(placement, surveys[placements.size].pins, before)
  require are_added(before, surveys[placements.size].pins, placement, marks)
  claim are_the_marks(marks, surveys, placements + [placement])
}
