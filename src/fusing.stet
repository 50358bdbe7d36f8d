// Joins tone changes into lookups. Each correction keeps its slot throughout, so that one that's
// held back can remember by which, and wait for that to change.
part of optimizer

type Fate = stands | joined(Size) | left_out

data Slot { tabulated: Frozen<Tabulated>, mask: Mask, lines: List<Int>, fate: Fate = :stands }

fn Slot.is_tone(self) -> Bool { @tabulated.change.is_tone() }

fn Slot.is_idle(self) -> Bool { @tabulated.is_idle() }

// An idle tone change still joins its partner, whose lookup then names its line. But one with a
// soft mask is left out without looking for a partner.
fn Slot.is_left_out_at_once(self) -> Bool { @is_idle() and @mask.is_soft() }

fn Slot.correction(self) -> Correction { Correction { change: @tabulated.change, mask: @mask } }

fn Slot.step(self) -> Step { Step { action: :correct(@correction()), lines: @lines } }

// The shape that a spot repair works on. Any other correction has none.
fn Slot.spot(self) -> Shape? {
  if @is_tone() and @mask is :inside(shape) { shape } else { none }
}

// A slot for each correction. Those that make the same change share its tables.
fn slots_of(steps: [Step]) -> List<Slot> {
  proved require every at in 1..steps.size { steps[at].action is :correct(_) }
  claim steps == geometry_of(steps) + standing(result) and joins_go_up(result)

  var slots = List<Slot>(), known = Map<Change, Frozen<Tabulated>>()
  for step in steps {
    invariant every key, value in known { value.change == key }

    :correct(Correction { change, mask }) = step.action else continue
    tabulated = known.get_or_insert_by(change, () => Frozen.of(Tabulated(change)))
    slots.push(Slot { tabulated, mask, lines: step.lines })
  }

  slots
}

fn can_fuse(first: Slot, second: Slot) -> Bool {
  claim result == are_fusable(first.correction(), second.correction())

  if not (first.is_tone() and second.is_tone() and first.mask == second.mask) { return false }

  // A soft edge blends after each step, so a channel that both change would be blended twice.
  not (first.mask.is_soft() and first.tabulated.shares_channel_with(second.tabulated))
}

fn Slot.take_in(edit self, later: Slot) {
  proved require are_fusable(@correction(), later.correction())
  claim is_joined(@step(), (old self).step(), later.step()) and @fate == old @fate

  @tabulated = Frozen.of(Tabulated(composed(@tabulated, later.tabulated)))
  @lines.extend(later.lines)
}

// Whether a correction can go ahead of another. Only spot repairs do, and only if no pixel changes.
fn can_pass(slot: Slot, other: Slot, picture: Dimensions) -> Bool {
  claim if other.mask != slot.mask { result == may_pass(slot.correction(), other.step(), picture) }

  spot = slot.spot() else return false
  other_spot = other.spot() else return false
  area = spot.frame.overlap(other_spot.frame)?.clipped(picture) else return true
  if not slot.tabulated.shares_channel_with(other.tabulated) { return true }

  // A fade rounds, so two changes may commute at full strength and not there.
  has_fade = spot.fades_in(area) or other_spot.fades_in(area)
  if not has_fade and slot.tabulated.commutes_with(other.tabulated) { return true }

  // This is the slowest test, so it comes last.
  not spot.meets(other_spot, area)
}

// What a correction finds as it looks back. Each number is a position in `above`.
type Found = partner(Size) | obstacle(Size) | nothing

// A correction's partner is the last one above it, or for a spot repair, the latest on its spot.
// `above` lists the slots above it that still stand.
fn look_back(slots: [Slot], at: Size, above: [Size], picture: Dimensions) -> Found {
  proved require at < slots.size, slots[at].fate is :stands, lists_standing(above, slots, at)
  claim match result {
    :partner(place) => place < above.size and may_join(slots, above[place], at, picture)
    :obstacle(place) => place < above.size and is_behind(slots, above[place], at, picture)
    :nothing => is_alone_from(slots, 0, at)
  }

  slot = slots[at]
  for place in reverse 0..above.size {
    invariant every later in place..above.size { slots[above[later]].mask != slot.mask }

    earlier = slots[above[place]]
    if earlier.mask == slot.mask {
      if not can_fuse(earlier, slot) { return :obstacle(place) }

      // Obstacles tend to clear from the bottom up, so the top one is the one to wait for.
      for between in place + 1..above.size {
        invariant every passed in place + 1..between {
          may_pass(slot.correction(), slots[above[passed]].step(), picture)
        }

        if not can_pass(slot, slots[above[between]], picture) { return :obstacle(between) }
      }

      return :partner(place)
    }

    if slot.spot() is none or earlier.spot() is none { return :obstacle(place) }
  }

  :nothing
}

// Why a correction didn't join another, the last time that it tried.
type Hold = untried | first_on_its_mask | behind(Size, since: Size)

// Its clock, `now`, counts the slots that it has retired. The lists have an item for each slot.
type Fusion {
  picture: Dimensions,
  slots: List<Slot>,
  holds: List<Hold>,
  changed_at: List<Size>,
  now: Size = 0,
}
  claim @holds.size == @slots.size and @changed_at.size == @slots.size
  claim @now <= @slots.count(slot => slot.fate is not :stands)
  claim every time in @changed_at { time <= @now }
  claim joins_go_up(@slots)

  // A hold is never out of date.
  claim every at in 0..@slots.size {
    match @holds[at] {
      :untried => true
      :first_on_its_mask => is_alone_from(@slots, 0, at)
      :behind(obstacle, since) => obstacle < at
        and since <= @now
        and if @changed_at[obstacle] <= since and @changed_at[at] <= since {
          is_behind(@slots, obstacle, at, @picture)
        }
    }
  }

fn Fusion.new(take slots: List<Slot>, picture: Dimensions) -> Fusion {
  proved require joins_go_up(slots)
  claim result.slots == old slots and result.picture == picture

  // A spot's first repair has nothing to find, and would look through all the other spots for it.
  var holds = List<Hold>(), masks_seen = Set<Mask>()
  for at, slot in slots {
    invariant holds.size == at and every done in 0..at {
      masks_seen.has(slots[done].mask)
        and (holds[done] is :untried
          or (holds[done] is :first_on_its_mask and is_alone_from(slots, 0, done)))
    }

    holds.push(if masks_seen.add(slot.mask) { :first_on_its_mask } else { :untried })
  }

  Fusion { picture, holds, changed_at: List.filled(slots.size, 0), slots }
}

fn Fusion.is_still_held(self, at: Size) -> Bool {
  proved require at < @slots.size
  claim if result {
    not has_partner(@slots[at].correction(), standing(@slots[..at]), @picture)
  } by {
    if @holds[at] is :behind(obstacle, _) {
      held_has_no_partner(@slots, obstacle, at, @picture)
    } else {
      first_has_no_partner(@slots, at, @picture)
    }
  }

  match @holds[at] {
    :untried => false
    :first_on_its_mask => true
    :behind(obstacle, since) => @changed_at[obstacle] <= since and @changed_at[at] <= since
  }
}

fn Fusion.leave_out_idle(edit self, at: Size) {
  proved require at < @slots.size, @slots[at].fate is :stands, is_idle(@slots[at].tabulated.change)
  claim is_drop(@slots, old @slots, at) and is_fusion_of(@slots, old @slots, @picture)
  claim @now > old @now

  spec before = @slots
  @slots[at].fate = :left_out
  @now += 1
  @changed_at[at] = @now
  proof drop_is_fusion(@slots, before, at, @picture)
}

fn Fusion.join(edit self, partner: Size, at: Size) {
  proved require may_join(@slots, partner, at, @picture)
  claim is_join(@slots, old @slots, partner, at) and is_fusion_of(@slots, old @slots, @picture)
  claim @now > old @now

  spec before = @slots
  @slots[partner].take_in(@slots[at])
  @slots[at].fate = :joined(partner)
  @now += 1
  @changed_at[partner] = @now
  @changed_at[at] = @now
  proof join_is_fusion(@slots, before, partner, at, @picture)
}

// The place in `above` of the slot that a correction joins. If there's none, this remembers why.
fn Fusion.find_partner(edit self, at: Size, above: [Size]) -> Size? {
  proved require at < @slots.size, @slots[at].fate is :stands, lists_standing(above, @slots, at)
  claim @slots == old @slots and @now == old @now
  claim match result {
    some(place) => place < above.size and may_join(@slots, above[place], at, @picture)
    none => not has_partner(@slots[at].correction(), standing(@slots[..at]), @picture)
  }

  if @is_still_held(at) { return none }
  match look_back(@slots, at, above, @picture) {
    :partner(place) => return place
    :obstacle(place) => {
      proof held_has_no_partner(@slots, above[place], at, @picture)
      @holds[at] = :behind(above[place], @now)
    }
    :nothing => {
      proof first_has_no_partner(@slots, at, @picture)
      @holds[at] = :first_on_its_mask
    }
  }

  none
}

// Joins a correction to one above it if it can, and leaves out what then does nothing.
fn Fusion.visit(edit self, at: Size, edit above: List<Size>) {
  proved require at < @slots.size, @slots[at].fate is :stands, lists_standing(above, @slots, at)
  claim @slots.size == (old @slots).size and lists_standing(above, @slots, at + 1)
  claim is_fusion_of(@slots, old @slots, @picture)
  claim @now > old @now
    or (@now == old @now and @slots == old @slots and is_settled(@slots, at, @picture))

  spec before = @slots
  proof fusion_starts(before, @picture)
  if @slots[at].is_left_out_at_once() {
    @leave_out_idle(at)
  } else if @find_partner(at, above) is some(place) {
    @join(above[place], at)
    if @slots[above[place]].is_idle() {
      spec joined = @slots
      @leave_out_idle(above.remove(place))
      proof fusion_goes_on(@slots, joined, before, @picture)
    }
  } else if @slots[at].is_idle() {
    @leave_out_idle(at)
  } else {
    above.push(at)
  }
}

// Goes down the slots, and fuses each tone change that can join an earlier one. That can clear the
// way for a repair that an overlap held back, so it's done until none joins.
fn join_until_settled(slots: List<Slot>, picture: Dimensions) -> List<Slot> {
  proved require joins_go_up(slots)
  claim result.size == slots.size and joins_go_up(result)
  claim is_fusion_of(result, slots, picture) and is_fused(standing(result), picture)

  var fusion = Fusion(slots, picture)
  proof fusion_starts(slots, picture)
  loop {
    invariant is_fusion_of(fusion.slots, slots, picture)
    decreases slots.size - fusion.now

    start = fusion.now
    var above = List<Size>()
    for at in 0..slots.size {
      invariant fusion.picture == picture
        and fusion.slots.size == slots.size
        and fusion.now >= start

      // Each correction is shown just those that still stand above it.
      invariant lists_standing(above, fusion.slots, at)
      invariant if fusion.now == start {
        every done in 0..at { is_settled(fusion.slots, done, picture) }
      }

      if fusion.slots[at].fate is :stands {
        spec before = fusion.slots
        fusion.visit(at, edit above)
        proof fusion_goes_on(fusion.slots, before, slots, picture)
      }
    }

    if fusion.now == start {
      proof settled_slots_are_fused(fusion.slots, slots.size, picture)
      return fusion.slots
    }
  }
}

// The recipe's geometry, and then the corrections that still stand.
fn with_slots(recipe: Recipe, slots: [Slot]) -> Recipe {
  claim result.scan_size == recipe.scan_size
  claim result.steps == geometry_of(recipe.steps) + standing(slots)

  var shorter = Recipe(recipe.scan_size)
  if recipe.steps.first() is some(first) and first.action is :remap(_) { shorter.add(first) }
  for slot in slots {
    if slot.fate is :stands { shorter.add(slot.step()) }
  }

  shorter
}

// Whether each slot was left out, by itself or as part of the one that it joined.
fn which_had_no_effect(slots: [Slot]) -> List<Bool> {
  proved require joins_go_up(slots)
  claim result.size == slots.size and marks_whole_lookups(result, slots)
  claim every at in 0..slots.size {
    if slots[at].fate is not :joined(_) { result[at] == (slots[at].fate is :left_out) }
  }

  var answers = List<Bool>()
  for slot in slots {
    answers.push(match slot.fate {
      :stands => false
      :joined(partner) => answers[partner]
      :left_out => true
    })
  }

  answers
}

// Keeps the marked slots out of the next attempt, and returns whether any of them still stood.
fn withdraw(edit slots: [Slot], marked: [Bool]) -> Bool {
  proved require marked.size == slots.size
  claim slots == withdrawn(old slots, marked)
  claim if result { count_standing(slots) < count_standing(old slots) }

  var did_any_stand = false
  for at, edit slot in slots {
    if marked[at] and slot.fate is :stands {
      slot.fate = :left_out
      did_any_stand = true
    }
  }

  did_any_stand
}

// Repairs that cancel may first have held another back, until a later one joined it. So whenever
// some are left out, this starts again without them.
fn restart_until_none_left_out(take slots: List<Slot>, picture: Dimensions) -> List<Slot> {
  proved require joins_go_up(slots)
  claim has_same_pixels(result, old slots, picture) and is_fused(standing(result), picture)
  claim is_no_worse(standing(result), standing(old slots), picture)

  spec all = slots
  loop {
    // The slots that are left do all that the whole set did, even before they're fused.
    invariant has_same_pixels(slots, all, picture)
    invariant is_no_worse(standing(slots), standing(all), picture)
    decreases count_standing(slots)

    spec before = slots
    attempt = join_until_settled(slots, picture)
    no_effect = which_had_no_effect(attempt)
    if not withdraw(edit slots, no_effect) {
      proof same_pixels_twice(attempt, before, all, picture)
      return attempt
    }

    proof starting_again_is_exact(attempt, before, no_effect, picture)
    proof leaving_out_is_no_worse(before, no_effect, picture)
  }
}

fn fuse_tones(recipe: Recipe) -> Recipe {
  proved require is_cropped_first(recipe)
  claim result.scan_size == recipe.scan_size and result.final_size == recipe.final_size
  claim is_equivalent(result.steps, recipe.steps, recipe.final_size)
  claim result.steps.size <= recipe.steps.size and does_no_more_work(result, recipe)
  claim is_cropped_first(result) and is_fused(result.steps, result.final_size)
  claim every line: Int {
    times_named(result.steps, line) <= times_named(recipe.steps, line)
  }

  claim every step in result.steps {
    if step.action is :remap(_) { recipe.steps.has(step) }
  }

  claim if is_in_order(recipe.steps) { is_in_order(result.steps) }
  claim every original: List<Step> {
    if comes_from(recipe.steps, original, recipe.final_size) {
      comes_from(result.steps, original, recipe.final_size)
    }
  }

  var slots = slots_of(recipe.steps)
  spec front = geometry_of(recipe.steps)
  proof corrections_follow_on(front, standing(slots), recipe.scan_size)
  proof geometry_changes_nothing(front, standing(slots), recipe.final_size)
  prove are_trimmed(standing(slots), recipe.final_size)

  slots = restart_until_none_left_out(slots, recipe.final_size)
  proof corrections_follow_on(front, standing(slots), recipe.scan_size)
  proof geometry_changes_nothing(front, standing(slots), recipe.final_size)
  with_slots(recipe, slots)
}
