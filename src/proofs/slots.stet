// Carries the lemmas on steps over to the slots that stand: what leaving one out or joining two
// does to them, and why a slot that's stuck has no partner.
part of optimizer

proof fn standing_splits(slots: [Slot], at: Int) {
  require 0 <= at < slots.size
  claim standing(slots)
    == if slots[at].stands() {
      standing(slots[..at]) + [slots[at].step()] + standing(slots[at + 1..])
    } else {
      standing(slots[..at]) + standing(slots[at + 1..])
    }
}

proof fn standing_splits_twice(slots: [Slot], partner: Int, at: Int) {
  require 0 <= partner < at < slots.size, slots[partner].stands()
  claim standing(slots[..at])
    == standing(slots[..partner]) + [slots[partner].step()] + standing(slots[partner + 1..at])
}

proof fn true_of_standing(slots: [Slot], is_true_of: fn(Step) -> Bool) {
  decreases slots.size
  require every slot in slots {
    if slot.stands() { is_true_of(slot.step()) }
  }

  claim every step in standing(slots) { is_true_of(step) }

  if slots.last() is some(last) { true_of_standing(slots[..slots.size - 1], is_true_of) }
}

proof fn same_slots_stand(a: [Slot], b: [Slot], picture: Dimensions) {
  decreases a.size
  require a.size == b.size
  require every at in 0..a.size {
    a[at].stands() == b[at].stands() and if a[at].stands() { a[at].step() == b[at].step() }
  }

  claim standing(a) == standing(b)
  claim has_same_pixels(a, b, picture)

  if a.size > 0 { same_slots_stand(a[..a.size - 1], b[..a.size - 1], picture) }
}

proof fn standing_after_leaving_out(new: [Slot], slots: [Slot], at: Int, picture: Dimensions) {
  require is_after_leaving_out(new, slots, at)
  claim is_no_worse(standing(new), standing(slots), picture)
  claim if is_idle(slots[at].prepared.change()) { has_same_pixels(new, slots, picture) }

  (front, step, rest) = (standing(slots[..at]), slots[at].step(), standing(slots[at + 1..]))
  standing_splits(new, at)
  corrections_follow_on([], front, picture)
  corrections_follow_on(front, rest, picture)
  corrections_follow_on(front + [step], rest, picture)
  leaving_out_keeps_order(front, step, rest)
  if is_idle(slots[at].prepared.change()) {
    idle_step_can_go(front, slots[at].correction(), picture)
    rest_is_equivalent(front, front, step, slots[at].correction(), rest, picture)
  }
}

proof fn standing_after_join(
  new: [Slot],
  slots: [Slot],
  partner: SlotIndex,
  at: Int,
  picture: Dimensions,
) {
  require may_join(slots, partner, at, picture), is_after_join(new, slots, partner, at)
  claim is_no_worse(standing(new), standing(slots), picture)
  claim has_same_pixels(new, slots, picture)

  (front, passed, rest) = (slots[..partner], slots[partner + 1..at], slots[at + 1..])
  prove new[..partner] == front and new[partner + 1..at] == passed and new[at + 1..] == rest
  correction = slots[at].correction()
  true_of_standing(passed, step => may_pass(correction, step, picture))
  lookup_replaces_pair(
    standing(front),
    slots[partner].step(),
    standing(passed),
    slots[at].step(),
    standing(rest),
    new[partner].step(),
    picture,
  )
  standing_splits(slots, at)
  standing_splits_twice(slots, partner, at)
  standing_splits_twice(new, partner, at)
}

proof fn first_has_no_partner(slots: [Slot], at: Int, picture: Dimensions) {
  require is_alone_from(slots, 0, at)
  claim not has_partner(slots[at].correction(), standing(slots[..at]), picture)

  mask = slots[at].mask
  true_of_standing(slots[..at], step => has_other_mask(step, mask))
}

proof fn behind_has_no_partner(slots: [Slot], obstacle: Int, at: Int, picture: Dimensions) {
  require is_behind(slots, obstacle, at, picture)
  claim not has_partner(slots[at].correction(), standing(slots[..at]), picture)

  standing_splits_twice(slots, obstacle, at)
  mask = slots[at].mask
  true_of_standing(slots[obstacle + 1..at], step => has_other_mask(step, mask))
}

proof fn stuck_has_no_partner(slots: [Slot], at: Int, picture: Dimensions) {
  require is_stuck(slots, at, picture)
  claim not has_partner(slots[at].correction(), standing(slots[..at]), picture)

  if is_alone_from(slots, 0, at) { first_has_no_partner(slots, at, picture) }
  prove every obstacle in 0..at {
    if is_behind(slots, obstacle, at, picture) {
      not has_partner(slots[at].correction(), standing(slots[..at]), picture)
    }
  } by {
    behind_has_no_partner(slots, obstacle, at, picture)
  }
}

proof fn settled_slots_are_fused(slots: [Slot], count: Int, picture: Dimensions) {
  decreases count
  require 0 <= count <= slots.size, every at in 0..count { is_settled(slots, at, picture) }
  claim is_fused(standing(slots[..count]), picture)

  if count > 0 {
    settled_slots_are_fused(slots, count - 1, picture)
    if slots[count - 1].stands() { stuck_has_no_partner(slots, count - 1, picture) }
  }
}

proof fn geometry_changes_nothing(front: [Step], steps: [Step], picture: Dimensions) {
  require front.size <= 1, every step in front { step.action is :remap(_) }
  claim is_in_order(front + steps) == is_in_order(steps)
  claim if is_fused(steps, picture) { is_fused(front + steps, picture) }
}
