// Joins tone changes into lookups. An attempt sweeps down the slots until no more can join, and if
// it leaves any out, another attempt is made without them.
part of optimizer

fn fuse_tones(recipe: Recipe) -> Recipe {
  proved require is_cropped_first(recipe)
  claim result.scan_size == recipe.scan_size and result.final_size == recipe.final_size
  claim is_equivalent(result.steps, recipe.steps, recipe.final_size)
  claim result.steps.size <= recipe.steps.size and does_no_more_work(result, recipe)
  claim is_cropped_first(result) and is_fused(result.steps, result.final_size)
  claim every line: Int {
    times_named(result.steps, line) <= times_named(recipe.steps, line)
  }

  claim every step in result.steps {
    if step.action is :remap(_) { recipe.steps.has(step) }
  }

  claim if is_in_order(recipe.steps) { is_in_order(result.steps) }
  claim every original: List<Step> {
    if comes_from(recipe.steps, original, recipe.final_size) {
      comes_from(result.steps, original, recipe.final_size)
    }
  }

  var slots = slots_of(recipe.steps)
  spec front = geometry_of(recipe.steps)
  proof corrections_follow_on(front, standing(slots), recipe.scan_size)
  proof geometry_changes_nothing(front, standing(slots), recipe.final_size)
  prove are_trimmed(standing(slots), recipe.final_size)

  slots = restart_until_none_left_out(slots, recipe.final_size)
  proof corrections_follow_on(front, standing(slots), recipe.scan_size)
  proof geometry_changes_nothing(front, standing(slots), recipe.final_size)
  with_slots(recipe, slots)
}

spec fn has_same_pixels(a: [Slot], b: [Slot], picture: Dimensions) -> Bool {
  opaque
  is_equivalent(standing(a), standing(b), picture)
}

spec fn are_trimmed(steps: [Step], picture: Dimensions) -> Bool {
  every step in steps {
    step.action is :correct(correction)
      and correction.mask is not :nowhere
      and is_trimmed(correction.mask, picture)
  }
}

// All that a shorter run of corrections promises, apart from its pixels.
spec fn is_no_worse(new: [Step], steps: [Step], picture: Dimensions) -> Bool {
  opaque
  new.size <= steps.size
    and (every task: Task { work_of(task, picture, new) <= work_of(task, picture, steps) })
    and (every line: Int { times_named(new, line) <= times_named(steps, line) })
    and (if are_trimmed(steps, picture) { are_trimmed(new, picture) })
    and (if is_in_order(steps) { is_in_order(new) })
    and every original: List<Step> {
      if comes_from(steps, original, picture) { comes_from(new, original, picture) }
    }
}

// Repairs that cancel may first have held another back, until a later one joined it. So whenever
// some are left out, this starts again without them.
fn restart_until_none_left_out(take slots: List<Slot>, picture: Dimensions) -> List<Slot> {
  proved require are_untouched(slots)
  claim has_same_pixels(result, old slots, picture) and is_fused(standing(result), picture)
  claim is_no_worse(standing(result), standing(old slots), picture)

  spec all = slots
  loop {
    // The slots that are left do all that the whole set did, even before they're fused.
    invariant has_same_pixels(slots, all, picture)
    invariant is_no_worse(standing(slots), standing(all), picture)
    decreases count_standing(slots)

    spec before = slots
    attempt = join_until_settled(slots, picture)
    no_effect = which_had_no_effect(attempt)
    if not withdraw(edit slots, no_effect) {
      proof same_pixels_twice(attempt, before, all, picture)
      return attempt
    }

    proof starting_again_is_exact(attempt, before, no_effect, picture)
    proof withdrawing_is_no_worse(before, no_effect, picture)
  }
}

// Says that each slot that has joined another is below it.
spec fn joins_go_up(slots: [Slot]) -> Bool {
  every at in 0..slots.size {
    if slots[at].state is :joined(partner) { partner < at }
  }
}

// Says that of the slots that were joined together, either all are marked or none.
spec fn marks_whole_lookups(marked: [Bool], slots: [Slot]) -> Bool {
  every at in 0..slots.size {
    if slots[at].state is :joined(partner) { marked.get(at) == marked.get(partner) }
  }
}

// Whether each slot was left out, by itself or as part of the one that it joined.
fn which_had_no_effect(slots: [Slot]) -> List<Bool> {
  proved require joins_go_up(slots)
  claim result.size == slots.size and marks_whole_lookups(result, slots)
  claim every at in 0..slots.size {
    if slots[at].state is not :joined(_) { result[at] == (slots[at].state is :left_out) }
  }

  var answers = List<Bool>()
  for slot in slots {
    answers.push(match slot.state {
      :untried | :held(_) => false
      :joined(partner) => answers[partner]
      :left_out => true
    })
  }

  answers
}

// The slots, with those that are marked left out.
spec fn withdrawn(slots: [Slot], marked: [Bool]) -> [Slot] {
  opaque

  claim result.size == slots.size
  claim every at in 0..slots.size {
    result[at] == withdrawn_if(slots[at], marked.get(at) == true)
  }

  range_list(0, slots.size).map(at => withdrawn_if(slots[at], marked.get(at) == true))
}

spec fn withdrawn_if(slot: Slot, is_marked: Bool) -> Slot {
  if is_marked and slot.stands() { Slot { ..slot, state: :left_out } } else { slot }
}

// Keeps the marked slots out of the next attempt, and returns whether any of them still stood.
fn withdraw(edit slots: [Slot], marked: [Bool]) -> Bool {
  proved require marked.size == slots.size
  claim slots == withdrawn(old slots, marked)
  claim if result { count_standing(slots) < count_standing(old slots) }

  var did_any_stand = false
  for at, edit slot in slots {
    if marked[at] and slot.stands() {
      slot.state = :left_out
      did_any_stand = true
    }
  }

  did_any_stand
}

// Says that `new` came of fusing the slots. The same joins would still have been safe without any
// of the lookups that they made, which is what lets fusing start again.
spec fn is_fusion_of(new: [Slot], slots: [Slot], picture: Dimensions) -> Bool {
  opaque
  new.size == slots.size
    and (every at in 0..slots.size { slots[at].stands() or new[at].state == slots[at].state })
    and is_no_worse(standing(new), standing(slots), picture)
    and has_same_pixels(new, slots, picture)
    and every marked: List<Bool> {
      if marks_whole_lookups(marked, new) {
        has_same_pixels(withdrawn(new, marked), withdrawn(slots, marked), picture)
      }
    }
}

// A join can clear the way for a repair that an overlap held back, so this sweeps until none joins.
fn join_until_settled(slots: List<Slot>, picture: Dimensions) -> List<Slot> {
  proved require are_untouched(slots)
  claim result.size == slots.size and joins_go_up(result)
  claim is_fusion_of(result, slots, picture) and is_fused(standing(result), picture)

  var fusion = Fusion(slots, picture)
  proof holding_is_fusion(fusion.slots, slots, picture)
  loop {
    decreases count_standing(fusion.slots)

    spec before = fusion.slots
    got_shorter = fusion.sweep()
    proof fusion_goes_on(fusion.slots, before, slots, picture)
    if not got_shorter { return fusion.slots }
  }
}

// One attempt at fusing the slots.
type Fusion { picture: Dimensions, slots: List<Slot> }
  claim joins_go_up(@slots)

  // A revision can't overflow, since each one takes a slot out of the recipe.
  claim every slot in @slots { slot.revision + count_standing(@slots) <= @slots.size }

  // A hold is never out of date.
  claim every at in 0..@slots.size {
    if @slots[at].state is :held(hold) { is_justified(hold, @slots, at, @picture) }
  }

spec fn differ_only_in_holds(a: [Slot], b: [Slot]) -> Bool {
  a.size == b.size and every at in 0..a.size {
    a[at] == Slot { ..b[at], state: a[at].state }
      and (a[at].state == b[at].state or (a[at].stands() and b[at].stands()))
  }
}

fn Fusion.new(take slots: List<Slot>, picture: Dimensions) -> Fusion {
  proved require are_untouched(slots)
  claim differ_only_in_holds(result.slots, old slots) and result.picture == picture

  // A spot's first repair has nothing to find, and would look through all the other spots for it.
  var masks_seen = Set<Mask>()
  for at in 0..slots.size {
    invariant every done in 0..at { masks_seen.has(slots[done].mask) }

    is_first = masks_seen.add(slots[at].mask)
    if is_first and slots[at].stands() { slots[at].state = :held(:first_on_its_mask) }
  }

  Fusion { picture, slots }
}

// Says that a slot has nothing to join: it's the first on its mask, or is behind an obstacle.
spec fn is_stuck(slots: [Slot], at: Int, picture: Dimensions) -> Bool {
  is_alone_from(slots, 0, at) or any obstacle in 0..at { is_behind(slots, obstacle, at, picture) }
}

// Says that a visit to this slot would neither join it nor leave it out.
spec fn is_settled(slots: [Slot], at: Int, picture: Dimensions) -> Bool {
  0 <= at < slots.size
    and if slots[at].stands() {
      not is_idle(slots[at].prepared.change()) and is_stuck(slots, at, picture)
    }
}

// Visits each slot that stands, from the top down. Returns whether the recipe got shorter.
fn Fusion.sweep(edit self) -> Bool {
  claim @slots.size == (old @slots).size and is_fusion_of(@slots, old @slots, @picture)
  claim if result {
    count_standing(@slots) < count_standing(old @slots)
  } else {
    is_fused(standing(@slots), @picture)
  }

  spec start = @slots
  var above = List<SlotIndex>(), got_shorter = false
  for at in 0..@slots.size {
    // Whatever has been joined or left out so far, the slots do what they did at the start.
    invariant is_fusion_of(@slots, start, @picture)

    // Each correction is shown just those that still stand above it.
    invariant lists_standing(above, @slots, at)
    invariant count_standing(@slots) + Int(got_shorter) <= count_standing(start)
    invariant got_shorter or every done in 0..at { is_settled(@slots, done, @picture) }

    if not @slots[at].stands() { continue }
    spec before = @slots
    if @visit(at, edit above) {
      got_shorter = true
    } else {
      proof holding_is_fusion(@slots, before, @picture)
    }

    proof fusion_goes_on(@slots, before, start, @picture)
  }

  if not got_shorter {
    proof settled_slots_are_fused(@slots, @slots.size, @picture)
  }

  got_shorter
}

// Joins a correction to one above it if it can, and leaves out what then does nothing. Returns
// whether the recipe got shorter.
fn Fusion.visit(edit self, at: SlotIndex, edit above: List<SlotIndex>) -> Bool {
  proved require at < @slots.size, @slots[at].stands(), lists_standing(above, @slots, at)
  claim @slots.size == (old @slots).size and lists_standing(above, @slots, at + 1)
  claim is_fusion_of(@slots, old @slots, @picture)
  claim if result {
    count_standing(@slots) < count_standing(old @slots)
  } else {
    differ_only_in_holds(@slots, old @slots) and is_settled(@slots, at, @picture)
  }

  if @slots[at].is_left_out_at_once() {
    @leave_out_idle(at)
    return true
  }

  spec before = @slots
  if @find_partner(at, above) is some(partner) {
    @join(partner, at)
    if @slots[partner].is_idle() {
      spec joined = @slots
      @leave_out_idle(partner)
      partner_place = above.partition_point(other => other < partner)
      _ = above.remove(partner_place)
      proof fusion_goes_on(@slots, joined, before, @picture)
    }

    return true
  }

  proof holding_is_fusion(@slots, before, @picture)
  if @slots[at].is_idle() {
    @leave_out_idle(at)
    return true
  }

  above.push(at)
  false
}

// The slot that a correction can join. If there's none, this remembers why.
fn Fusion.find_partner(edit self, at: SlotIndex, above: [SlotIndex]) -> SlotIndex? {
  proved require at < @slots.size, @slots[at].stands(), lists_standing(above, @slots, at)
  claim differ_only_in_holds(@slots, old @slots)
  claim every other in 0..at { @slots[other] == (old @slots)[other] }
  claim match result {
    some(partner) => @slots == old @slots and may_join(@slots, partner, at, @picture)
    none => is_stuck(@slots, at, @picture)
  }

  if @slots[at].state is :held(hold) and hold.is_in_force(@slots) { return none }
  match look_back(@slots, at, above, @picture) {
    :partner(partner) => return partner
    :held(hold) => @slots[at].state = :held(hold)
  }

  none
}

// Says that a slot joined its partner, and nothing else changed.
spec fn is_after_join(new: [Slot], slots: [Slot], partner: SlotIndex, at: Int) -> Bool {
  0 <= partner < at < slots.size
    and new.size == slots.size
    and (every other in 0..slots.size {
      other == partner or other == at or new[other] == slots[other]
    })
    and new[at].state == :joined(partner)
    and new[partner].stands()
    and is_lookup_for(new[partner].step(), slots[partner].step(), slots[at].step())
}

fn Fusion.join(edit self, partner: SlotIndex, at: SlotIndex) {
  proved require may_join(@slots, partner, at, @picture)
  claim is_after_join(@slots, old @slots, partner, at)
    and is_fusion_of(@slots, old @slots, @picture)
  claim count_standing(@slots) < count_standing(old @slots)

  spec before = @slots
  @slots[partner].take_in(@slots[at])
  @slots[at].state = :joined(partner)
  proof joining_is_fusion(@slots, before, partner, at, @picture)
}

// Says that a slot was left out, and nothing else changed.
spec fn is_after_leaving_out(new: [Slot], slots: [Slot], at: Int) -> Bool {
  0 <= at < slots.size
    and slots[at].stands()
    and new == slots.with_item_at(at, Slot { ..slots[at], state: :left_out })
}

fn Fusion.leave_out_idle(edit self, at: SlotIndex) {
  proved require at < @slots.size, @slots[at].stands(), is_idle(@slots[at].prepared.change())
  claim is_after_leaving_out(@slots, old @slots, at) and is_fusion_of(@slots, old @slots, @picture)
  claim count_standing(@slots) < count_standing(old @slots)

  spec before = @slots
  @slots[at].state = :left_out
  proof leaving_out_is_fusion(@slots, before, at, @picture)
}
