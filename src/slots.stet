// A slot holds one correction while tone changes are fused, and finds the slot that it can join.
// Slots never move, so one that's held back can remember by which, and wait for that to change.
part of optimizer

type SlotIndex = Size

// Why a correction has nothing to join. One that's behind an obstacle needn't look again until the
// obstacle is gone, or has a later revision.
type Hold = first_on_its_mask | behind(obstacle: SlotIndex, revision: Size)

type State = untried | held(Hold) | joined(partner: SlotIndex) | left_out

// A change that's ready to be compared with others. A mix is never fused, so it needs no tables.
// The pointers are inside the cases, so that looking back past a slot needn't follow one.
type Prepared = tone(Frozen<Tabulated>) | mix(Frozen<Mix>)

fn Prepared.new(change: Change) -> Prepared {
  claim result.change() == change

  if change is :mix(mix) { :mix(Frozen.of(mix)) } else { :tone(Frozen.of(Tabulated(change))) }
}

fn Prepared.change(self) -> Change {
  match self {
    :tone(tone) => tone.change
    :mix(mix) => :mix(mix)
  }
}

data Slot {
  prepared: Prepared,
  mask: Mask,
  lines: Box<List<Int>>,  // The box keeps slots small, so looking back through thousands is quick.
  state: State = :untried,
  revision: Size = 0,  // How many others have joined it.
}

// Whether it's still a step of the recipe.
fn Slot.stands(self) -> Bool { @state is :untried | :held(_) }

fn Slot.is_idle(self) -> Bool { @prepared is :tone(tone) and tone.is_idle() }

// An idle tone change still joins its partner, whose lookup then names its line. But one with a
// soft mask is left out without looking for a partner.
fn Slot.is_left_out_at_once(self) -> Bool { @is_idle() and @mask.is_soft() }

fn Slot.correction(self) -> Correction { Correction { change: @prepared.change(), mask: @mask } }

fn Slot.step(self) -> Step { Step { action: :correct(@correction()), lines: @lines } }

fn Slot.is_spot_repair(self) -> Bool { @prepared is :tone(_) and @mask is :inside(_) }

// The steps of the slots that stand, in order.
spec fn standing(slots: [Slot]) -> [Step] {
  claim are_corrections(result)

  last = slots.last() else return []
  earlier = standing(slots[..slots.size - 1])
  if last.stands() { earlier + [last.step()] } else { earlier }
}

spec fn are_corrections(steps: [Step]) -> Bool {
  every step in steps { step.action is :correct(_) }
}

spec fn count_standing(slots: [Slot]) -> Int { slots.count(slot => slot.stands()) }

// Says that no slot has looked for a partner or been joined, though some may be left out.
spec fn are_untouched(slots: [Slot]) -> Bool {
  every slot in slots { slot.state is :untried | :left_out and slot.revision == 0 }
}

// The crop, turn or flip at the top of a recipe, if it has one.
spec fn geometry_of(steps: [Step]) -> [Step] {
  if steps.first() is some(first) and first.action is :remap(_) { [first] } else { [] }
}

// A slot for each correction. Those that make the same change share its tables.
fn slots_of(steps: [Step]) -> List<Slot> {
  proved require every at in 1..steps.size { steps[at].action is :correct(_) }
  claim steps == geometry_of(steps) + standing(result) and are_untouched(result)

  var slots = List<Slot>(), known = Map<Change, Prepared>()
  for step in steps {
    invariant every key, value in known { value.change() == key }

    :correct(Correction { change, mask }) = step.action else continue
    prepared = known.get_or_insert_by(change, () => Prepared(change))
    slots.push(Slot { prepared, mask, lines: Box.of(step.lines) })
  }

  slots
}

// The recipe's geometry, and then the corrections that still stand.
fn with_slots(recipe: Recipe, slots: [Slot]) -> Recipe {
  claim result.scan_size == recipe.scan_size
  claim result.steps == geometry_of(recipe.steps) + standing(slots)

  var shorter = Recipe(recipe.scan_size)
  if recipe.steps.first() is some(first) and first.action is :remap(_) { shorter.add(first) }
  for slot in slots {
    if slot.stands() { shorter.add(slot.step()) }
  }

  shorter
}

fn can_fuse(first: Slot, second: Slot) -> Bool {
  claim result == are_fusable(first.correction(), second.correction())

  :tone(first_tone) = first.prepared else return false
  :tone(second_tone) = second.prepared else return false
  if first.mask != second.mask { return false }

  // A soft edge blends after each step, so a channel that both change would be blended twice.
  not (first.mask.is_soft() and first_tone.shares_channel_with(second_tone))
}

spec fn is_composed(both: Change, first: Correction, second: Correction) -> Bool {
  both is :lookup(_) and every pixel: Pixel {
    both.apply(pixel) == second.change.apply(first.change.apply(pixel))
  }
}

// Says that `both` is one lookup for two fusable steps, and names the lines of one and then the
// other.
spec fn is_lookup_for(both: Step, a: Step, b: Step) -> Bool {
  a.action is :correct(first)
    and b.action is :correct(second)
    and both.action is :correct(joined)
    and are_fusable(first, second)
    and is_composed(joined.change, first, second)
    and joined.mask == first.mask
    and both.lines == a.lines + b.lines
}

fn Slot.take_in(edit self, later: Slot) {
  proved require are_fusable(@correction(), later.correction())
  claim is_lookup_for(@step(), (old self).step(), later.step()) and @revision == old @revision + 1
  claim @state == if old @state is :held(:behind(_, _)) { :untried } else { old @state }

  :tone(first) = @prepared else panic("a mix is never fused")
  :tone(second) = later.prepared else panic("a mix is never fused")
  @prepared = Prepared(composed(first, second))
  @lines.extend(later.lines)
  @revision += 1

  // The new lookup may get past what stopped the old change.
  if @state is :held(:behind(_, _)) { @state = :untried }
}

// Whether a correction can go ahead of another. Only spot repairs do, and only if no pixel changes.
fn can_pass(slot: Slot, other: Slot, picture: Dimensions) -> Bool {
  claim if other.mask != slot.mask { result == may_pass(slot.correction(), other.step(), picture) }

  :tone(tone) = slot.prepared else return false
  :tone(other_tone) = other.prepared else return false
  :inside(spot) = slot.mask else return false
  :inside(other_spot) = other.mask else return false
  area = spot.frame.overlap(other_spot.frame)?.clipped(picture) else return true
  if not tone.shares_channel_with(other_tone) { return true }

  // A fade rounds, so two changes may commute at full strength and not there.
  has_fade = spot.fades_in(area) or other_spot.fades_in(area)
  if not has_fade and tone.commutes_with(other_tone) { return true }

  // This is the slowest test, so it comes last.
  not spot.meets(other_spot, area)
}

// Says that the slot at `at` can be fused with `partner`, and may pass all that stand between them.
spec fn may_join(slots: [Slot], partner: Int, at: Int, picture: Dimensions) -> Bool {
  0 <= partner < at < slots.size
    and slots[partner].stands()
    and slots[at].stands()
    and are_fusable(slots[partner].correction(), slots[at].correction())
    and every between in partner + 1..at {
      if slots[between].stands() {
        may_pass(slots[at].correction(), slots[between].step(), picture)
      }
    }
}

// Says that no slot stands from `from` on, above the one at `at`, that has its mask.
spec fn is_alone_from(slots: [Slot], from: Int, at: Int) -> Bool {
  0 <= from <= at < slots.size and every other in from..at {
    not slots[other].stands() or slots[other].mask != slots[at].mask
  }
}

// Says that a slot can neither join nor pass another, and has no partner before it comes to that.
spec fn is_behind(slots: [Slot], obstacle: Int, at: Int, picture: Dimensions) -> Bool {
  0 <= obstacle
    and is_alone_from(slots, obstacle + 1, at)
    and slots[obstacle].stands()
    and not are_fusable(slots[obstacle].correction(), slots[at].correction())
    and not may_pass(slots[at].correction(), slots[obstacle].step(), picture)
}

fn Hold.is_in_force(self, slots: [Slot]) -> Bool {
  match self {
    :first_on_its_mask => true
    :behind(obstacle, revision) => slots[obstacle].stands() and slots[obstacle].revision == revision
  }
}

// Says that a hold is true of the slot at `at`, for as long as it's in force.
spec fn is_justified(hold: Hold, slots: [Slot], at: Int, picture: Dimensions) -> Bool {
  match hold {
    :first_on_its_mask => is_alone_from(slots, 0, at)
    :behind(obstacle, revision) => obstacle < at < slots.size
      and revision <= slots[obstacle].revision
      and if slots[obstacle].stands() and slots[obstacle].revision == revision {
        is_behind(slots, obstacle, at, picture)
      }
  }
}

// Says that `above` has just the slots above `at` that stand, in order.
spec fn lists_standing(above: [SlotIndex], slots: [Slot], at: Int) -> Bool {
  at <= slots.size
    and (every other in above { other < at and slots[other].stands() })
    and (every later in 0..above.size, place in 0..later { above[place] < above[later] })
    and every other in 0..at {
      if slots[other].stands() {
        any place in 0..above.size { above[place] == other }
      }
    }
}

type Finding = partner(SlotIndex) | held(Hold)

fn held_behind(slots: [Slot], obstacle: SlotIndex) -> Finding {
  :held(:behind(obstacle, slots[obstacle].revision))
}

// A correction's partner is the last one above it, or for a spot repair, the latest on its spot.
// `above` lists the slots above it that still stand.
fn look_back(slots: [Slot], at: SlotIndex, above: [SlotIndex], picture: Dimensions) -> Finding {
  proved require at < slots.size, slots[at].stands(), lists_standing(above, slots, at)
  claim match result {
    :partner(partner) => may_join(slots, partner, at, picture)
    :held(hold) => is_justified(hold, slots, at, picture) and hold.is_in_force(slots)
  }

  slot = slots[at]
  for place in reverse 0..above.size {
    invariant every later in place..above.size { slots[above[later]].mask != slot.mask }

    earlier = slots[above[place]]
    if earlier.mask == slot.mask {
      if not can_fuse(earlier, slot) { return held_behind(slots, above[place]) }

      // Obstacles tend to clear from the bottom up, so the top one is the one to wait for.
      for between in place + 1..above.size {
        invariant every passed in place + 1..between {
          may_pass(slot.correction(), slots[above[passed]].step(), picture)
        }

        if not can_pass(slot, slots[above[between]], picture) {
          return held_behind(slots, above[between])
        }
      }

      return :partner(above[place])
    }

    if not (slot.is_spot_repair() and earlier.is_spot_repair()) {
      return held_behind(slots, above[place])
    }
  }

  :held(:first_on_its_mask)
}
