// Joins tone changes into lookups. Each correction keeps its slot throughout, so that one that's
// held back can remember by which, and wait for that to change.
part of optimizer

type Fate = stands | joined(Size) | left_out

data Slot { tabulated: Frozen<Tabulated>, mask: Mask, lines: List<Int>, fate: Fate = :stands }

fn Slot.is_tone(self) -> Bool { @tabulated.change.is_tone() }

fn Slot.correction(self) -> Correction { Correction { change: @tabulated.change, mask: @mask } }

fn Slot.step(self) -> Step { Step { action: :correct(@correction()), lines: @lines } }

// The shape that a spot repair works on. Any other correction has none.
fn Slot.spot(self) -> Shape? {
  if @is_tone() and @mask is :inside(shape) { shape } else { none }
}

// A slot for each correction. Those that make the same change share its tables.
fn slots_of(steps: [Step]) -> List<Slot> {
  var slots = List<Slot>(), known = Map<Change, Frozen<Tabulated>>()
  for step in steps {
    :correct(Correction { change, mask }) = step.action else continue
    tabulated = known.get_or_insert_by(change, () => Frozen.of(Tabulated(change)))
    slots.push(Slot { tabulated, mask, lines: step.lines })
  }

  slots
}

fn can_fuse(first: Slot, second: Slot) -> Bool {
  claim result == are_fusable(first.correction(), second.correction())

  if not (first.is_tone() and second.is_tone() and first.mask == second.mask) { return false }

  // A soft edge blends after each step, so a channel that both change would be blended twice.
  not (first.mask.is_soft() and first.tabulated.shares_channel_with(second.tabulated))
}

// Whether a correction can go ahead of another. Only spot repairs do, and only if no pixel changes.
fn can_pass(slot: Slot, other: Slot, picture: Dimensions) -> Bool {
  claim if other.mask != slot.mask { result == may_pass(slot.correction(), other.step(), picture) }

  spot = slot.spot() else return false
  other_spot = other.spot() else return false
  area = spot.frame.overlap(other_spot.frame)?.clipped(picture) else return true
  if not slot.tabulated.shares_channel_with(other.tabulated) { return true }

  // A fade rounds, so two changes may commute at full strength and not there.
  has_fade = spot.fades_in(area) or other_spot.fades_in(area)
  if not has_fade and slot.tabulated.commutes_with(other.tabulated) { return true }

  // This is the slowest test, so it comes last.
  not spot.meets(other_spot, area)
}

// What a correction finds as it looks back. Each number is a position in `above`.
type Found = partner(Size) | obstacle(Size) | nothing

// A correction's partner is the last one above it, or for a spot repair, the latest on its spot.
// `above` lists the slots above it that still stand.
fn look_back(slot: Slot, slots: [Slot], above: [Size], picture: Dimensions) -> Found {
  for place, at in reverse above {
    earlier = slots[at]
    if earlier.mask == slot.mask {
      if not can_fuse(earlier, slot) { return :obstacle(place) }

      // Obstacles tend to clear from the bottom up, so the top one is the one to wait for.
      for between in place + 1..above.size {
        if not can_pass(slot, slots[above[between]], picture) { return :obstacle(between) }
      }

      return :partner(place)
    }

    if slot.spot() is none or earlier.spot() is none { return :obstacle(place) }
  }

  :nothing
}

// Why a correction didn't join another, the last time that it tried.
type Hold = untried | first_on_its_mask | behind(Size, since: Size)

// Its clock, `now`, counts the slots that no longer stand. The lists have an item for each slot.
type Fusion {
  picture: Dimensions,
  slots: List<Slot>,
  holds: List<Hold>,
  changed_at: List<Size>,
  now: Size = 0,
}

fn Fusion.new(take slots: List<Slot>, picture: Dimensions) -> Fusion {
  // A spot's first repair has nothing to find, and would look through all the other spots for it.
  var holds = List<Hold>(), masks_seen = Set<Mask>()
  for slot in slots {
    holds.push(if masks_seen.add(slot.mask) { :first_on_its_mask } else { :untried })
  }

  Fusion { picture, holds, changed_at: List.filled(slots.size, 0), slots }
}

fn Fusion.is_still_held(self, at: Size) -> Bool {
  match @holds[at] {
    :untried => false
    :first_on_its_mask => true
    :behind(obstacle, since) => @changed_at[obstacle] <= since and @changed_at[at] <= since
  }
}

fn Fusion.retire(edit self, at: Size, fate: Fate) {
  @slots[at].fate = fate
  @now += 1
  @changed_at[at] = @now
}

fn Fusion.join(edit self, partner: Size, at: Size) {
  change = composed(@slots[partner].tabulated, @slots[at].tabulated)
  @slots[partner].tabulated = Frozen.of(Tabulated(change))
  @slots[partner].lines.extend(@slots[at].lines)
  @retire(at, :joined(partner))
  @changed_at[partner] = @now
}

// Joins a correction to one above it if it can, and leaves out what then does nothing.
fn Fusion.visit(edit self, at: Size, edit above: List<Size>) {
  is_neutral = @slots[at].tabulated.is_neutral_tone()

  // With any mask but a soft one, a neutral tone change joins its partner, if it has one.
  if not (@is_still_held(at) or (is_neutral and @slots[at].mask.is_soft())) {
    match look_back(@slots[at], @slots, above, @picture) {
      :nothing => @holds[at] = :first_on_its_mask
      :obstacle(place) => @holds[at] = :behind(above[place], @now)
      :partner(place) => {
        @join(above[place], at)
        if @slots[above[place]].tabulated.is_neutral_tone() {
          @retire(above.remove(place), :left_out)
        }

        return
      }
    }
  }

  if is_neutral { @retire(at, :left_out) } else { above.push(at) }
}

// Goes down the slots, and fuses each tone change that can join an earlier one. That can clear the
// way for a repair that an overlap held back, so it's done until none joins.
fn fused(take slots: List<Slot>, picture: Dimensions) -> List<Slot> {
  var fusion = Fusion(slots, picture)
  loop {
    start = fusion.now
    var above = List<Size>()
    for at in 0..fusion.slots.size {
      if fusion.slots[at].fate is :stands { fusion.visit(at, edit above) }
    }

    if fusion.now == start { return fusion.slots }
  }
}

// The recipe's geometry, and then the corrections that still stand.
fn with_slots(recipe: Recipe, slots: [Slot]) -> Recipe {
  var shorter = Recipe(recipe.scan_size)
  if recipe.steps.first() is some(first) and first.action is :remap(_) { shorter.add(first) }
  for slot in slots {
    if slot.fate is :stands { shorter.add(slot.step()) }
  }

  shorter
}

// Whether each slot was left out, by itself or as part of the one that it joined.
fn are_left_out(slots: [Slot]) -> List<Bool> {
  var answers = List<Bool>()
  for slot in slots {
    answers.push(match slot.fate {
      :stands => false
      :joined(partner) => answers[partner]
      :left_out => true
    })
  }

  answers
}

// Leaves out the slots that are marked, and returns whether any of them still stood.
fn leave_out(edit slots: [Slot], marked: [Bool]) -> Bool {
  var did_any_stand = false
  for at, edit slot in slots {
    if marked[at] and slot.fate is :stands {
      slot.fate = :left_out
      did_any_stand = true
    }
  }

  did_any_stand
}

// Repairs that cancel may first have held another back, until a later one joined it. So whenever
// some are left out, this starts again without them.
fn fuse_tones(recipe: Recipe) -> Recipe {
  var slots = slots_of(recipe.steps)
  loop {
    attempt = fused(slots, recipe.final_size)
    if not leave_out(edit slots, are_left_out(attempt)) { return with_slots(recipe, attempt) }
  }
}
