// Why all that an attempt does keeps `is_fusion_of` true, and why starting again changes no pixel.
part of optimizer

proof fn same_pixels_twice(a: [Slot], b: [Slot], c: [Slot], picture: Dimensions) {
  require has_same_pixels(a, b, picture), has_same_pixels(b, c, picture)
  claim has_same_pixels(a, c, picture)
}

proof fn same_pixels_both_ways(a: [Slot], b: [Slot], picture: Dimensions) {
  require has_same_pixels(a, b, picture)
  claim has_same_pixels(b, a, picture)
}

proof fn fusion_goes_on(a: [Slot], b: [Slot], c: [Slot], picture: Dimensions) {
  require is_fusion_of(a, b, picture), is_fusion_of(b, c, picture)
  claim is_fusion_of(a, c, picture)

  same_pixels_twice(a, b, c, picture)
  prove every marked: List<Bool> {
    if marks_whole_lookups(marked, a) {
      has_same_pixels(withdrawn(a, marked), withdrawn(c, marked), picture)
    }
  }
}

proof fn holding_is_fusion(new: [Slot], slots: [Slot], picture: Dimensions) {
  require differ_only_in_holds(new, slots)
  claim is_fusion_of(new, slots, picture) and count_standing(new) == count_standing(slots)

  same_slots_stand(new, slots, picture)
  prove every marked: List<Bool> {
    has_same_pixels(withdrawn(new, marked), withdrawn(slots, marked), picture)
  } by {
    same_slots_stand(withdrawn(new, marked), withdrawn(slots, marked), picture)
  }
}

proof fn leaving_out_is_fusion(new: [Slot], slots: [Slot], at: Int, picture: Dimensions) {
  require is_after_leaving_out(new, slots, at), is_idle(slots[at].prepared.change())
  claim is_fusion_of(new, slots, picture)

  standing_after_leaving_out(new, slots, at, picture)
  prove every marked: List<Bool> {
    has_same_pixels(withdrawn(new, marked), withdrawn(slots, marked), picture)
  } by {
    if marked.get(at) == true {
      same_slots_stand(withdrawn(new, marked), withdrawn(slots, marked), picture)
    } else {
      standing_after_leaving_out(withdrawn(new, marked), withdrawn(slots, marked), at, picture)
    }
  }
}

proof fn joining_is_fusion(
  new: [Slot],
  slots: [Slot],
  partner: SlotIndex,
  at: Int,
  picture: Dimensions,
) {
  require may_join(slots, partner, at, picture), is_after_join(new, slots, partner, at)
  claim is_fusion_of(new, slots, picture)

  standing_after_join(new, slots, partner, at, picture)
  prove every marked: List<Bool> {
    if marks_whole_lookups(marked, new) {
      has_same_pixels(withdrawn(new, marked), withdrawn(slots, marked), picture)
    }
  } by {
    if marked.get(at) == true {
      same_slots_stand(withdrawn(new, marked), withdrawn(slots, marked), picture)
    } else {
      standing_after_join(withdrawn(new, marked), withdrawn(slots, marked), partner, at, picture)
    }
  }
}

proof fn withdrawing_is_no_worse(slots: [Slot], marked: [Bool], picture: Dimensions) {
  decreases marked.size
  require marked.size <= slots.size
  claim is_no_worse(standing(withdrawn(slots, marked)), standing(slots), picture)

  if marked.last() is some(last) {
    (at, fewer) = (marked.size - 1, marked[..marked.size - 1])
    withdrawing_is_no_worse(slots, fewer, picture)
    if last and slots[at].stands() {
      standing_after_leaving_out(withdrawn(slots, marked), withdrawn(slots, fewer), at, picture)
    } else {
      same_slots_stand(withdrawn(slots, marked), withdrawn(slots, fewer), picture)
    }
  }
}

// The corrections that fusing left out can be deleted from the start, and no pixel changes.
proof fn starting_again_is_exact(
  attempt: [Slot],
  slots: [Slot],
  marked: List<Bool>,
  picture: Dimensions,
) {
  require is_fusion_of(attempt, slots, picture), marks_whole_lookups(marked, attempt)
  require every at in 0..attempt.size {
    if attempt[at].stands() { marked.get(at) != true }
  }

  claim has_same_pixels(withdrawn(slots, marked), slots, picture)

  // No marked slot stands in the attempt, so it loses nothing.
  same_slots_stand(withdrawn(attempt, marked), attempt, picture)
  same_pixels_twice(withdrawn(attempt, marked), attempt, slots, picture)

  // And the unmarked slots could have made the same joins by themselves.
  same_pixels_both_ways(withdrawn(attempt, marked), withdrawn(slots, marked), picture)

  // So they make the same pixels as all the slots did.
  same_pixels_twice(withdrawn(slots, marked), withdrawn(attempt, marked), slots, picture)
}
