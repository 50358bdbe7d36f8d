// Joins tone changes into lookups. Each correction keeps its slot throughout, so that one that's
// held back can remember by which, and wait for that to change.
part of optimizer

type SlotIndex = Size

// Why a correction has nothing to join. One that's behind an obstacle needn't look again until the
// obstacle is gone, or has a later revision.
type Hold = first_on_its_mask | behind(obstacle: SlotIndex, revision: Size)

type State = untried | held(Hold) | joined(partner: SlotIndex) | left_out

data Slot {
  tabulated: Frozen<Tabulated>,
  mask: Mask,
  lines: List<Int>,
  state: State = :untried,
  revision: Size = 0,  // How many others have joined it.
}

// Whether it's still a step of the recipe.
fn Slot.stands(self) -> Bool { @state is :untried | :held(_) }

fn Slot.is_tone(self) -> Bool { @tabulated.change.is_tone() }

fn Slot.is_idle(self) -> Bool { @tabulated.is_idle() }

// An idle tone change still joins its partner, whose lookup then names its line. But one with a
// soft mask is left out without looking for a partner.
fn Slot.is_left_out_at_once(self) -> Bool { @is_idle() and @mask.is_soft() }

fn Slot.correction(self) -> Correction { Correction { change: @tabulated.change, mask: @mask } }

fn Slot.step(self) -> Step { Step { action: :correct(@correction()), lines: @lines } }

// The shape that a spot repair works on. Any other correction has none.
fn Slot.spot(self) -> Shape? {
  if @is_tone() and @mask is :inside(shape) { shape } else { none }
}

// Says that no slot has looked for a partner or been joined, though some may be left out.
spec fn are_untouched(slots: [Slot]) -> Bool {
  every slot in slots { slot.state is :untried | :left_out and slot.revision == 0 }
}

// A slot for each correction. Those that make the same change share its tables.
fn slots_of(steps: [Step]) -> List<Slot> {
  proved require every at in 1..steps.size { steps[at].action is :correct(_) }
  claim steps == geometry_of(steps) + standing(result) and are_untouched(result)

  var slots = List<Slot>(), known = Map<Change, Frozen<Tabulated>>()
  for step in steps {
    invariant every key, value in known { value.change == key }

    :correct(Correction { change, mask }) = step.action else continue
    tabulated = known.get_or_insert_by(change, () => Frozen.of(Tabulated(change)))
    slots.push(Slot { tabulated, mask, lines: step.lines })
  }

  slots
}

fn can_fuse(first: Slot, second: Slot) -> Bool {
  claim result == are_fusable(first.correction(), second.correction())

  if not (first.is_tone() and second.is_tone() and first.mask == second.mask) { return false }

  // A soft edge blends after each step, so a channel that both change would be blended twice.
  not (first.mask.is_soft() and first.tabulated.shares_channel_with(second.tabulated))
}

fn Slot.take_in(edit self, later: Slot) {
  proved require are_fusable(@correction(), later.correction())
  claim is_lookup_for(@step(), (old self).step(), later.step()) and @revision == old @revision + 1
  claim @state == if old @state is :held(:behind(_, _)) { :untried } else { old @state }

  @tabulated = Frozen.of(Tabulated(composed(@tabulated, later.tabulated)))
  @lines.extend(later.lines)
  @revision += 1

  // The new lookup may get past what stopped the old change.
  if @state is :held(:behind(_, _)) { @state = :untried }
}

// Whether a correction can go ahead of another. Only spot repairs do, and only if no pixel changes.
fn can_pass(slot: Slot, other: Slot, picture: Dimensions) -> Bool {
  claim if other.mask != slot.mask { result == may_pass(slot.correction(), other.step(), picture) }

  spot = slot.spot() else return false
  other_spot = other.spot() else return false
  area = spot.frame.overlap(other_spot.frame)?.clipped(picture) else return true
  if not slot.tabulated.shares_channel_with(other.tabulated) { return true }

  // A fade rounds, so two changes may commute at full strength and not there.
  has_fade = spot.fades_in(area) or other_spot.fades_in(area)
  if not has_fade and slot.tabulated.commutes_with(other.tabulated) { return true }

  // This is the slowest test, so it comes last.
  not spot.meets(other_spot, area)
}

fn Hold.is_in_force(self, slots: [Slot]) -> Bool {
  match self {
    :first_on_its_mask => true
    :behind(obstacle, revision) => slots[obstacle].stands() and slots[obstacle].revision == revision
  }
}

// Says that a hold is true of the slot at `at`, for as long as it's in force.
spec fn is_justified(hold: Hold, slots: [Slot], at: Int, picture: Dimensions) -> Bool {
  match hold {
    :first_on_its_mask => is_alone_from(slots, 0, at)
    :behind(obstacle, revision) => obstacle < at < slots.size
      and revision <= slots[obstacle].revision
      and if slots[obstacle].stands() and slots[obstacle].revision == revision {
        is_behind(slots, obstacle, at, picture)
      }
  }
}

type Finding = partner(SlotIndex) | held(Hold)

fn held_behind(slots: [Slot], obstacle: SlotIndex) -> Finding {
  :held(:behind(obstacle, slots[obstacle].revision))
}

// A correction's partner is the last one above it, or for a spot repair, the latest on its spot.
// `above` lists the slots above it that still stand.
fn look_back(slots: [Slot], at: SlotIndex, above: [SlotIndex], picture: Dimensions) -> Finding {
  proved require at < slots.size, slots[at].stands(), lists_standing(above, slots, at)
  claim match result {
    :partner(partner) => may_join(slots, partner, at, picture)
    :held(hold) => is_justified(hold, slots, at, picture) and hold.is_in_force(slots)
  }

  slot = slots[at]
  for place in reverse 0..above.size {
    invariant every later in place..above.size { slots[above[later]].mask != slot.mask }

    earlier = slots[above[place]]
    if earlier.mask == slot.mask {
      if not can_fuse(earlier, slot) { return held_behind(slots, above[place]) }

      // Obstacles tend to clear from the bottom up, so the top one is the one to wait for.
      for between in place + 1..above.size {
        invariant every passed in place + 1..between {
          may_pass(slot.correction(), slots[above[passed]].step(), picture)
        }

        if not can_pass(slot, slots[above[between]], picture) {
          return held_behind(slots, above[between])
        }
      }

      return :partner(above[place])
    }

    if slot.spot() is none or earlier.spot() is none { return held_behind(slots, above[place]) }
  }

  :held(:first_on_its_mask)
}

// One attempt at fusing the slots.
type Fusion { picture: Dimensions, slots: List<Slot> }
  claim joins_go_up(@slots)

  // A revision can't overflow, since each one takes a slot out of the recipe.
  claim every slot in @slots { slot.revision + count_standing(@slots) <= @slots.size }

  // A hold is never out of date.
  claim every at in 0..@slots.size {
    if @slots[at].state is :held(hold) { is_justified(hold, @slots, at, @picture) }
  }

fn Fusion.new(take slots: List<Slot>, picture: Dimensions) -> Fusion {
  proved require are_untouched(slots)
  claim differ_only_in_holds(result.slots, old slots) and result.picture == picture

  // A spot's first repair has nothing to find, and would look through all the other spots for it.
  var masks_seen = Set<Mask>()
  for at in 0..slots.size {
    invariant differ_only_in_holds(slots, old slots)
    invariant every done in 0..at { masks_seen.has(slots[done].mask) }
    invariant every other in 0..slots.size {
      if slots[other].state is :held(hold) {
        hold is :first_on_its_mask and is_alone_from(slots, 0, other)
      }
    }

    is_first = masks_seen.add(slots[at].mask)
    if is_first and slots[at].stands() { slots[at].state = :held(:first_on_its_mask) }
  }

  Fusion { picture, slots }
}

fn Fusion.leave_out_idle(edit self, at: SlotIndex) {
  proved require at < @slots.size, @slots[at].stands(), is_idle(@slots[at].tabulated.change)
  claim is_after_leaving_out(@slots, old @slots, at) and is_fusion_of(@slots, old @slots, @picture)
  claim count_standing(@slots) < count_standing(old @slots)

  spec before = @slots
  @slots[at].state = :left_out
  proof leaving_out_is_fusion(@slots, before, at, @picture)
}

fn Fusion.join(edit self, partner: SlotIndex, at: SlotIndex) {
  proved require may_join(@slots, partner, at, @picture)
  claim is_after_join(@slots, old @slots, partner, at)
    and is_fusion_of(@slots, old @slots, @picture)
  claim count_standing(@slots) < count_standing(old @slots)

  spec before = @slots
  @slots[partner].take_in(@slots[at])
  @slots[at].state = :joined(partner)
  proof joining_is_fusion(@slots, before, partner, at, @picture)
}

// The slot that a correction can join. If there's none, this remembers why.
fn Fusion.find_partner(edit self, at: SlotIndex, above: [SlotIndex]) -> SlotIndex? {
  proved require at < @slots.size, @slots[at].stands(), lists_standing(above, @slots, at)
  claim differ_only_in_holds(@slots, old @slots)
  claim every other in 0..at { @slots[other] == (old @slots)[other] }
  claim match result {
    some(partner) => @slots == old @slots and may_join(@slots, partner, at, @picture)
    none => is_stuck(@slots, at, @picture)
  }

  if @slots[at].state is :held(hold) and hold.is_in_force(@slots) { return none }
  match look_back(@slots, at, above, @picture) {
    :partner(partner) => return partner
    :held(hold) => @slots[at].state = :held(hold)
  }

  none
}

// Joins a correction to one above it if it can, and leaves out what then does nothing. Returns
// whether the recipe got shorter.
fn Fusion.visit(edit self, at: SlotIndex, edit above: List<SlotIndex>) -> Bool {
  proved require at < @slots.size, @slots[at].stands(), lists_standing(above, @slots, at)
  claim @slots.size == (old @slots).size and lists_standing(above, @slots, at + 1)
  claim is_fusion_of(@slots, old @slots, @picture)
  claim if result {
    count_standing(@slots) < count_standing(old @slots)
  } else {
    differ_only_in_holds(@slots, old @slots) and is_settled(@slots, at, @picture)
  }

  if @slots[at].is_left_out_at_once() {
    @leave_out_idle(at)
    return true
  }

  spec before = @slots
  if @find_partner(at, above) is some(partner) {
    @join(partner, at)
    if @slots[partner].is_idle() {
      spec joined = @slots
      @leave_out_idle(partner)
      _ = above.remove(above.partition_point(other => other < partner))
      proof fusion_goes_on(@slots, joined, before, @picture)
    }

    return true
  }

  proof holding_is_fusion(@slots, before, @picture)
  if @slots[at].is_idle() {
    spec held = @slots
    @leave_out_idle(at)
    proof fusion_goes_on(@slots, held, before, @picture)
    return true
  }

  above.push(at)
  false
}

// Visits each slot that stands, from the top down. Returns whether the recipe got shorter.
fn Fusion.sweep(edit self) -> Bool {
  claim @slots.size == (old @slots).size and is_fusion_of(@slots, old @slots, @picture)
  claim if result {
    count_standing(@slots) < count_standing(old @slots)
  } else {
    is_fused(standing(@slots), @picture)
  }

  spec start = @slots
  proof fusion_starts(start, @picture)
  var above = List<SlotIndex>(), got_shorter = false
  for at in 0..@slots.size {
    invariant @picture == old @picture
      and @slots.size == start.size
      and is_fusion_of(@slots, start, @picture)

    // Each correction is shown just those that still stand above it.
    invariant lists_standing(above, @slots, at)
    invariant count_standing(@slots) + Int(got_shorter) <= count_standing(start)
    invariant got_shorter or every done in 0..at { is_settled(@slots, done, @picture) }

    if not @slots[at].stands() { continue }
    spec before = @slots
    if @visit(at, edit above) {
      got_shorter = true
    } else {
      proof holding_is_fusion(@slots, before, @picture)
    }

    proof fusion_goes_on(@slots, before, start, @picture)
  }

  if not got_shorter {
    proof settled_slots_are_fused(@slots, @slots.size, @picture)
  }

  got_shorter
}

// A join can clear the way for a repair that an overlap held back, so this sweeps until none joins.
fn join_until_settled(slots: List<Slot>, picture: Dimensions) -> List<Slot> {
  proved require are_untouched(slots)
  claim result.size == slots.size and joins_go_up(result)
  claim is_fusion_of(result, slots, picture) and is_fused(standing(result), picture)

  var fusion = Fusion(slots, picture)
  proof holding_is_fusion(fusion.slots, slots, picture)
  loop {
    invariant fusion.picture == picture
      and fusion.slots.size == slots.size
      and is_fusion_of(fusion.slots, slots, picture)
    decreases count_standing(fusion.slots)

    spec before = fusion.slots
    got_shorter = fusion.sweep()
    proof fusion_goes_on(fusion.slots, before, slots, picture)
    if not got_shorter { return fusion.slots }
  }
}

// The recipe's geometry, and then the corrections that still stand.
fn with_slots(recipe: Recipe, slots: [Slot]) -> Recipe {
  claim result.scan_size == recipe.scan_size
  claim result.steps == geometry_of(recipe.steps) + standing(slots)

  var shorter = Recipe(recipe.scan_size)
  if recipe.steps.first() is some(first) and first.action is :remap(_) { shorter.add(first) }
  for slot in slots {
    if slot.stands() { shorter.add(slot.step()) }
  }

  shorter
}

// Whether each slot was left out, by itself or as part of the one that it joined.
fn which_had_no_effect(slots: [Slot]) -> List<Bool> {
  proved require joins_go_up(slots)
  claim result.size == slots.size and marks_whole_lookups(result, slots)
  claim every at in 0..slots.size {
    if slots[at].state is not :joined(_) { result[at] == (slots[at].state is :left_out) }
  }

  var answers = List<Bool>()
  for slot in slots {
    answers.push(match slot.state {
      :untried | :held(_) => false
      :joined(partner) => answers[partner]
      :left_out => true
    })
  }

  answers
}

// Keeps the marked slots out of the next attempt, and returns whether any of them still stood.
fn withdraw(edit slots: [Slot], marked: [Bool]) -> Bool {
  proved require marked.size == slots.size
  claim slots == withdrawn(old slots, marked)
  claim if result { count_standing(slots) < count_standing(old slots) }

  var did_any_stand = false
  for at, edit slot in slots {
    if marked[at] and slot.stands() {
      slot.state = :left_out
      did_any_stand = true
    }
  }

  did_any_stand
}

// Repairs that cancel may first have held another back, until a later one joined it. So whenever
// some are left out, this starts again without them.
fn restart_until_none_left_out(take slots: List<Slot>, picture: Dimensions) -> List<Slot> {
  proved require are_untouched(slots)
  claim has_same_pixels(result, old slots, picture) and is_fused(standing(result), picture)
  claim is_no_worse(standing(result), standing(old slots), picture)

  spec all = slots
  loop {
    // The slots that are left do all that the whole set did, even before they're fused.
    invariant has_same_pixels(slots, all, picture)
    invariant is_no_worse(standing(slots), standing(all), picture)
    decreases count_standing(slots)

    spec before = slots
    attempt = join_until_settled(slots, picture)
    no_effect = which_had_no_effect(attempt)
    if not withdraw(edit slots, no_effect) {
      proof same_pixels_twice(attempt, before, all, picture)
      return attempt
    }

    proof starting_again_is_exact(attempt, before, no_effect, picture)
    proof withdrawing_is_no_worse(before, no_effect, picture)
  }
}

fn fuse_tones(recipe: Recipe) -> Recipe {
  proved require is_cropped_first(recipe)
  claim result.scan_size == recipe.scan_size and result.final_size == recipe.final_size
  claim is_equivalent(result.steps, recipe.steps, recipe.final_size)
  claim result.steps.size <= recipe.steps.size and does_no_more_work(result, recipe)
  claim is_cropped_first(result) and is_fused(result.steps, result.final_size)
  claim every line: Int {
    times_named(result.steps, line) <= times_named(recipe.steps, line)
  }

  claim every step in result.steps {
    if step.action is :remap(_) { recipe.steps.has(step) }
  }

  claim if is_in_order(recipe.steps) { is_in_order(result.steps) }
  claim every original: List<Step> {
    if comes_from(recipe.steps, original, recipe.final_size) {
      comes_from(result.steps, original, recipe.final_size)
    }
  }

  var slots = slots_of(recipe.steps)
  spec front = geometry_of(recipe.steps)
  proof corrections_follow_on(front, standing(slots), recipe.scan_size)
  proof geometry_changes_nothing(front, standing(slots), recipe.final_size)
  prove are_trimmed(standing(slots), recipe.final_size)

  slots = restart_until_none_left_out(slots, recipe.final_size)
  proof corrections_follow_on(front, standing(slots), recipe.scan_size)
  proof geometry_changes_nothing(front, standing(slots), recipe.final_size)
  with_slots(recipe, slots)
}
