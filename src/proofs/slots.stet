// Why the slots that stand make the same pixels after each join, and after starting again.
part of optimizer

spec fn standing(slots: [Slot]) -> [Step] {
  claim are_corrections(result)

  last = slots.last() else return []
  earlier = standing(slots[..slots.size - 1])
  if last.stands() { earlier + [last.step()] } else { earlier }
}

proof fn standing_splits(slots: [Slot], at: Int) {
  require 0 <= at < slots.size
  claim standing(slots)
    == if slots[at].stands() {
      standing(slots[..at]) + [slots[at].step()] + standing(slots[at + 1..])
    } else {
      standing(slots[..at]) + standing(slots[at + 1..])
    }
}

spec fn are_trimmed(steps: [Step], picture: Dimensions) -> Bool {
  every step in steps {
    step.action is :correct(correction)
      and correction.mask is not :nowhere
      and is_trimmed(correction.mask, picture)
  }
}

// All that a shorter run of corrections promises, apart from its pixels.
spec fn is_no_worse(new: [Step], steps: [Step], picture: Dimensions) -> Bool {
  opaque
  new.size <= steps.size
    and (every task: Task { work_of(task, picture, new) <= work_of(task, picture, steps) })
    and (every line: Int { times_named(new, line) <= times_named(steps, line) })
    and (if are_trimmed(steps, picture) { are_trimmed(new, picture) })
    and (if is_in_order(steps) { is_in_order(new) })
    and every original: List<Step> {
      if comes_from(steps, original, picture) { comes_from(new, original, picture) }
    }
}

spec fn has_same_pixels(a: [Slot], b: [Slot], picture: Dimensions) -> Bool {
  opaque
  is_equivalent(standing(a), standing(b), picture)
}

proof fn same_pixels_twice(a: [Slot], b: [Slot], c: [Slot], picture: Dimensions) {
  require has_same_pixels(a, b, picture), has_same_pixels(b, c, picture)
  claim has_same_pixels(a, c, picture)
}

proof fn same_pixels_both_ways(a: [Slot], b: [Slot], picture: Dimensions) {
  require has_same_pixels(a, b, picture)
  claim has_same_pixels(b, a, picture)
}

spec fn differ_only_in_holds(a: [Slot], b: [Slot]) -> Bool {
  a.size == b.size and every at in 0..a.size {
    a[at] == Slot { ..b[at], state: a[at].state }
      and (a[at].state == b[at].state or (a[at].stands() and b[at].stands()))
  }
}

// Says that a slot was left out, and nothing else changed.
spec fn is_after_leaving_out(new: [Slot], slots: [Slot], at: Int) -> Bool {
  0 <= at < slots.size
    and slots[at].stands()
    and new == slots.with_item_at(at, Slot { ..slots[at], state: :left_out })
}

proof fn standing_after_leaving_out(new: [Slot], slots: [Slot], at: Int, picture: Dimensions) {
  require is_after_leaving_out(new, slots, at)
  claim is_no_worse(standing(new), standing(slots), picture)
  claim if is_idle(slots[at].tabulated.change) { has_same_pixels(new, slots, picture) }

  (front, step, rest) = (standing(slots[..at]), slots[at].step(), standing(slots[at + 1..]))
  standing_splits(new, at)
  corrections_follow_on([], front, picture)
  corrections_follow_on(front, rest, picture)
  corrections_follow_on(front + [step], rest, picture)
  leaving_out_keeps_order(front, step, rest)
  if is_idle(slots[at].tabulated.change) {
    idle_step_can_go(front, slots[at].correction(), picture)
    rest_is_equivalent(front, front, step, slots[at].correction(), rest, picture)
  }
}

spec fn may_join(slots: [Slot], partner: Int, at: Int, picture: Dimensions) -> Bool {
  0 <= partner < at < slots.size
    and slots[partner].stands()
    and slots[at].stands()
    and are_fusable(slots[partner].correction(), slots[at].correction())
    and every between in partner + 1..at {
      if slots[between].stands() {
        may_pass(slots[at].correction(), slots[between].step(), picture)
      }
    }
}

// Says that a slot joined its partner, and nothing else changed.
spec fn is_after_join(new: [Slot], slots: [Slot], partner: SlotIndex, at: Int) -> Bool {
  0 <= partner < at < slots.size
    and new.size == slots.size
    and (every other in 0..slots.size {
      other == partner or other == at or new[other] == slots[other]
    })
    and new[at].state == :joined(partner)
    and new[partner].stands()
    and is_lookup_for(new[partner].step(), slots[partner].step(), slots[at].step())
}

proof fn holds_for_standing(slots: [Slot], holds: fn(Step) -> Bool) {
  decreases slots.size
  require every slot in slots {
    if slot.stands() { holds(slot.step()) }
  }

  claim every step in standing(slots) { holds(step) }

  if slots.last() is some(last) { holds_for_standing(slots[..slots.size - 1], holds) }
}

proof fn standing_splits_twice(slots: [Slot], partner: Int, at: Int) {
  require 0 <= partner < at < slots.size, slots[partner].stands()
  claim standing(slots[..at])
    == standing(slots[..partner]) + [slots[partner].step()] + standing(slots[partner + 1..at])
}

proof fn standing_after_join(
  new: [Slot],
  slots: [Slot],
  partner: SlotIndex,
  at: Int,
  picture: Dimensions,
) {
  require may_join(slots, partner, at, picture), is_after_join(new, slots, partner, at)
  claim is_no_worse(standing(new), standing(slots), picture)
  claim has_same_pixels(new, slots, picture)

  (front, passed, rest) = (slots[..partner], slots[partner + 1..at], slots[at + 1..])
  prove new[..partner] == front and new[partner + 1..at] == passed and new[at + 1..] == rest
  correction = slots[at].correction()
  holds_for_standing(passed, step => may_pass(correction, step, picture))
  lookup_replaces_pair(
    standing(front),
    slots[partner].step(),
    standing(passed),
    slots[at].step(),
    standing(rest),
    new[partner].step(),
    picture,
  )
  standing_splits(slots, at)
  standing_splits_twice(slots, partner, at)
  standing_splits_twice(new, partner, at)
}

// The slots, with those that are marked left out.
spec fn withdrawn(slots: [Slot], marked: [Bool]) -> [Slot] {
  opaque

  claim result.size == slots.size
  claim every at in 0..slots.size {
    result[at] == withdrawn_if(slots[at], marked.get(at) == true)
  }

  range_list(0, slots.size).map(at => withdrawn_if(slots[at], marked.get(at) == true))
}

spec fn withdrawn_if(slot: Slot, is_marked: Bool) -> Slot {
  if is_marked and slot.stands() { Slot { ..slot, state: :left_out } } else { slot }
}

// Says that of the slots that were joined together, either all are marked or none.
spec fn marks_whole_lookups(marked: [Bool], slots: [Slot]) -> Bool {
  every at in 0..slots.size {
    if slots[at].state is :joined(partner) { marked.get(at) == marked.get(partner) }
  }
}

// Says that `new` came of fusing the slots. The same joins would still have been safe without any
// of the lookups that they made, which is what lets `fuse_tones` start again.
spec fn is_fusion_of(new: [Slot], slots: [Slot], picture: Dimensions) -> Bool {
  opaque
  new.size == slots.size
    and (every at in 0..slots.size { slots[at].stands() or new[at].state == slots[at].state })
    and is_no_worse(standing(new), standing(slots), picture)
    and has_same_pixels(new, slots, picture)
    and every marked: List<Bool> {
      if marks_whole_lookups(marked, new) {
        has_same_pixels(withdrawn(new, marked), withdrawn(slots, marked), picture)
      }
    }
}

proof fn fusion_starts(slots: [Slot], picture: Dimensions) {
  claim is_fusion_of(slots, slots, picture)
}

proof fn fusion_goes_on(a: [Slot], b: [Slot], c: [Slot], picture: Dimensions) {
  require is_fusion_of(a, b, picture), is_fusion_of(b, c, picture)
  claim is_fusion_of(a, c, picture)

  same_pixels_twice(a, b, c, picture)
  prove every marked: List<Bool> {
    if marks_whole_lookups(marked, a) {
      has_same_pixels(withdrawn(a, marked), withdrawn(c, marked), picture)
    }
  }
}

proof fn holding_is_fusion(new: [Slot], slots: [Slot], picture: Dimensions) {
  require differ_only_in_holds(new, slots)
  claim is_fusion_of(new, slots, picture) and count_standing(new) == count_standing(slots)

  same_slots_stand(new, slots, picture)
  prove every marked: List<Bool> {
    has_same_pixels(withdrawn(new, marked), withdrawn(slots, marked), picture)
  } by {
    same_slots_stand(withdrawn(new, marked), withdrawn(slots, marked), picture)
  }
}

proof fn leaving_out_is_fusion(new: [Slot], slots: [Slot], at: Int, picture: Dimensions) {
  require is_after_leaving_out(new, slots, at), is_idle(slots[at].tabulated.change)
  claim is_fusion_of(new, slots, picture)

  standing_after_leaving_out(new, slots, at, picture)
  prove every marked: List<Bool> {
    has_same_pixels(withdrawn(new, marked), withdrawn(slots, marked), picture)
  } by {
    if marked.get(at) == true {
      same_slots_stand(withdrawn(new, marked), withdrawn(slots, marked), picture)
    } else {
      standing_after_leaving_out(withdrawn(new, marked), withdrawn(slots, marked), at, picture)
    }
  }
}

proof fn joining_is_fusion(
  new: [Slot],
  slots: [Slot],
  partner: SlotIndex,
  at: Int,
  picture: Dimensions,
) {
  require may_join(slots, partner, at, picture), is_after_join(new, slots, partner, at)
  claim is_fusion_of(new, slots, picture)

  standing_after_join(new, slots, partner, at, picture)
  prove every marked: List<Bool> {
    if marks_whole_lookups(marked, new) {
      has_same_pixels(withdrawn(new, marked), withdrawn(slots, marked), picture)
    }
  } by {
    if marked.get(at) == true {
      same_slots_stand(withdrawn(new, marked), withdrawn(slots, marked), picture)
    } else {
      standing_after_join(withdrawn(new, marked), withdrawn(slots, marked), partner, at, picture)
    }
  }
}

proof fn same_slots_stand(a: [Slot], b: [Slot], picture: Dimensions) {
  decreases a.size
  require a.size == b.size
  require every at in 0..a.size {
    a[at].stands() == b[at].stands() and if a[at].stands() { a[at].step() == b[at].step() }
  }

  claim standing(a) == standing(b)
  claim has_same_pixels(a, b, picture)

  if a.size > 0 { same_slots_stand(a[..a.size - 1], b[..a.size - 1], picture) }
}

proof fn withdrawing_is_no_worse(slots: [Slot], marked: [Bool], picture: Dimensions) {
  decreases marked.size
  require marked.size <= slots.size
  claim is_no_worse(standing(withdrawn(slots, marked)), standing(slots), picture)

  if marked.last() is some(last) {
    (at, fewer) = (marked.size - 1, marked[..marked.size - 1])
    withdrawing_is_no_worse(slots, fewer, picture)
    if last and slots[at].stands() {
      standing_after_leaving_out(withdrawn(slots, marked), withdrawn(slots, fewer), at, picture)
    } else {
      same_slots_stand(withdrawn(slots, marked), withdrawn(slots, fewer), picture)
    }
  }
}

// The corrections that fusing left out can be deleted from the start, and no pixel changes.
proof fn starting_again_is_exact(
  attempt: [Slot],
  slots: [Slot],
  marked: List<Bool>,
  picture: Dimensions,
) {
  require is_fusion_of(attempt, slots, picture), marks_whole_lookups(marked, attempt)
  require every at in 0..attempt.size {
    if attempt[at].stands() { marked.get(at) != true }
  }

  claim has_same_pixels(withdrawn(slots, marked), slots, picture)

  // No marked slot stands in the attempt, so it loses nothing.
  same_slots_stand(withdrawn(attempt, marked), attempt, picture)
  same_pixels_twice(withdrawn(attempt, marked), attempt, slots, picture)

  // And the unmarked slots could have made the same joins by themselves.
  same_pixels_both_ways(withdrawn(attempt, marked), withdrawn(slots, marked), picture)
  same_pixels_twice(withdrawn(slots, marked), withdrawn(attempt, marked), slots, picture)
}

// Says that no slot stands from `from` on, above the one at `at`, that has its mask.
spec fn is_alone_from(slots: [Slot], from: Int, at: Int) -> Bool {
  0 <= from <= at < slots.size and every other in from..at {
    not slots[other].stands() or slots[other].mask != slots[at].mask
  }
}

// Says that a slot can neither join nor pass another, and has no partner before it comes to that.
spec fn is_behind(slots: [Slot], obstacle: Int, at: Int, picture: Dimensions) -> Bool {
  0 <= obstacle
    and is_alone_from(slots, obstacle + 1, at)
    and slots[obstacle].stands()
    and not are_fusable(slots[obstacle].correction(), slots[at].correction())
    and not may_pass(slots[at].correction(), slots[obstacle].step(), picture)
}

spec fn has_other_mask(step: Step, mask: Mask) -> Bool {
  step.action is :correct(correction) and correction.mask != mask
}

// Says that a slot has nothing to join: it's the first on its mask, or is behind an obstacle.
spec fn is_stuck(slots: [Slot], at: Int, picture: Dimensions) -> Bool {
  is_alone_from(slots, 0, at) or any obstacle in 0..at { is_behind(slots, obstacle, at, picture) }
}

spec fn is_settled(slots: [Slot], at: Int, picture: Dimensions) -> Bool {
  0 <= at < slots.size
    and if slots[at].stands() {
      not is_idle(slots[at].tabulated.change) and is_stuck(slots, at, picture)
    }
}

proof fn first_has_no_partner(slots: [Slot], at: Int, picture: Dimensions) {
  require is_alone_from(slots, 0, at)
  claim not has_partner(slots[at].correction(), standing(slots[..at]), picture)

  mask = slots[at].mask
  holds_for_standing(slots[..at], step => has_other_mask(step, mask))
}

proof fn behind_has_no_partner(slots: [Slot], obstacle: Int, at: Int, picture: Dimensions) {
  require is_behind(slots, obstacle, at, picture)
  claim not has_partner(slots[at].correction(), standing(slots[..at]), picture)

  standing_splits_twice(slots, obstacle, at)
  mask = slots[at].mask
  holds_for_standing(slots[obstacle + 1..at], step => has_other_mask(step, mask))
}

proof fn stuck_has_no_partner(slots: [Slot], at: Int, picture: Dimensions) {
  require is_stuck(slots, at, picture)
  claim not has_partner(slots[at].correction(), standing(slots[..at]), picture)

  if is_alone_from(slots, 0, at) { first_has_no_partner(slots, at, picture) }
  prove every obstacle in 0..at {
    if is_behind(slots, obstacle, at, picture) {
      not has_partner(slots[at].correction(), standing(slots[..at]), picture)
    }
  } by {
    behind_has_no_partner(slots, obstacle, at, picture)
  }
}

proof fn settled_slots_are_fused(slots: [Slot], count: Int, picture: Dimensions) {
  decreases count
  require 0 <= count <= slots.size, every at in 0..count { is_settled(slots, at, picture) }
  claim is_fused(standing(slots[..count]), picture)

  if count > 0 {
    settled_slots_are_fused(slots, count - 1, picture)
    if slots[count - 1].stands() { stuck_has_no_partner(slots, count - 1, picture) }
  }
}

// Says that `above` has just the slots above `at` that stand, in order.
spec fn lists_standing(above: [Size], slots: [Slot], at: Int) -> Bool {
  at <= slots.size
    and (every other in above { other < at and slots[other].stands() })
    and (every later in 0..above.size, place in 0..later { above[place] < above[later] })
    and every other in 0..at {
      if slots[other].stands() {
        any place in 0..above.size { above[place] == other }
      }
    }
}

spec fn joins_go_up(slots: [Slot]) -> Bool {
  every at in 0..slots.size {
    if slots[at].state is :joined(partner) { partner < at }
  }
}

// The crop, turn or flip at the top of a recipe, if it has one.
spec fn geometry_of(steps: [Step]) -> [Step] {
  if steps.first() is some(first) and first.action is :remap(_) { [first] } else { [] }
}

proof fn geometry_changes_nothing(front: [Step], steps: [Step], picture: Dimensions) {
  require front.size <= 1, every step in front { step.action is :remap(_) }
  claim is_in_order(front + steps) == is_in_order(steps)
  claim if is_fused(steps, picture) { is_fused(front + steps, picture) }
}

spec fn count_standing(slots: [Slot]) -> Int { slots.count(slot => slot.stands()) }
