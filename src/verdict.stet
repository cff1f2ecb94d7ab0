// Finds the links of a chain that failed, and says why each one did.
import ./arena { Barrier, Place }
import ./beat { Sign }
import ./cast { Cue, Deed, Helper, Obstacle, Promise, Task }
import ./chain { Chain }
import ./facts
import ./wording { capitalized }

// The cue came, but `barrier` kept it from someone who was standing at `spot`.
pub data Miss { sign: Sign, spot: Place, barrier: Barrier }

// Why a promise wasn't kept. In every case but the first, its cue never came at all.
pub type Reason =
  | missed(Miss)
  | never_set_out
  | not_that_far
  | radioed_ahead         // The marshal spoiled a promise that would have given it.
  | giver_waited(Helper)  // This helper had promised to give the cue, but never got their own.
  | not_shouted
  | not_started  // It was only to be passed on.
  | not_promised

// The way last opened on beat `at`, counting from 0, and `maam` is as far as she got before it
// closed.
pub data Lapse { obstacle: Obstacle, at: Size, maam: Place }

// The promise was kept on beat `at`, counting from 0, but the marshal had noticed its cue at
// `spot`.
pub data Spoiling { promise: Promise, at: Size, spot: Place }

pub type Fault = spoiled(Spoiling) | unkept(Promise, Reason) | unasked(Task) | too_early(Lapse)

// Returns the first time that the promise's cue was there, but was out of reach.
fn first_miss(set_off: Chain, promise: Promise) -> Miss? {
  proved require set_off.promises.has(promise) and not set_off.was_kept(promise)
  claim if result is some(miss) { facts.was_missed(set_off, promise, miss) }
  claim if result is none { not facts.came(set_off, promise.cue) }

  proof chain.kept_just_when_noticed(set_off, promise)
  who = promise.task.who
  for each in set_off.beats {
    for sign in each.signs {
      if sign.cue == promise.cue and each.barrier(set_off.stage, who, sign) is some(barrier) {
        return Miss { sign, spot: each.spots.of(who), barrier }
      }
    }
  }

  none
}

fn reason_for(set_off: Chain, promise: Promise) -> Reason {
  proved require set_off.promises.has(promise) and not set_off.was_kept(promise)
  claim if facts.can_come(set_off.stage, promise.cue) { facts.is_why(set_off, promise, result) }

  if first_miss(set_off, promise) is some(miss) { return :missed(miss) }
  cue = promise.cue
  proof facts.maam_is_seen(set_off, cue)
  if cue == :maam_coming { return :never_set_out }
  if cue is :maam_at(_) { return :not_that_far }
  if set_off.beats.any(each => each.spoiled.any(other => other.task.gives(cue))) {
    return :radioed_ahead
  }

  givers = set_off.promises.filter(other => other.task.gives(cue))
  if givers.first_where(other => other.cue != cue) is some(giver) {
    proof facts.kept_gives_cue(set_off, giver, cue)
    return :giver_waited(giver.task.who)
  }

  if cue is :word(_) { return :not_shouted }
  if givers.is_empty() { :not_promised } else { :not_started }
}

// Lists the obstacles that are still between Maam and the ring, nearest first.
pub fn obstacles_ahead(set_off: Chain) -> List<Obstacle> {
  claim every obstacle: Obstacle {
    result.has(obstacle) == facts.is_ahead(set_off.stage, set_off.maam(), obstacle)
  }

  proof chain.walks_the_route(set_off, set_off.beats.size - 1, :street)
  var ahead = List<Obstacle>(), place = set_off.maam()
  while arena.next_on_route(place) is some(next) {
    invariant chain.is_on_route(place)
    invariant every other: Place {
      if chain.has_entered(set_off.maam(), other) { chain.has_entered(place, other) }
    }

    invariant every obstacle: Obstacle {
      ahead.has(obstacle)
        == (facts.is_ahead(set_off.stage, set_off.maam(), obstacle)
          and not facts.is_ahead(set_off.stage, place, obstacle))
    }

    ahead += beat.blocking(set_off.stage, [], next)
    place = next
  }

  ahead
}

fn is_promised(set_off: Chain, deed: Deed) -> Bool {
  set_off.promises.any(promise => promise.task.deed == deed)
}

pub fn faults(set_off: Chain) -> List<Fault> {
  // Every promise that wasn't kept is listed as that, and none that was.
  claim every promise: Promise {
    (any fault in result { fault is :unkept(listed, _) and listed == promise })
      == (set_off.promises.has(promise) and not set_off.was_kept(promise))
  }

  // Every promise that was spoiled is listed as that.
  claim facts.lists_spoiled(set_off, result)

  // Whatever is said to have gone wrong did go wrong, in just that way.
  claim every fault in result { facts.is_true(set_off, fault) }

  // Everyone who's still in Maam's way is accounted for, and so is Awa if she never came.
  claim every deed: Deed {
    if facts.fell_short(set_off, deed) {
      any fault in result { facts.is_about(fault, deed) }
    }
  }

  // No evening is lost without a reason.
  claim if set_off.maam() != :ringside { not result.is_empty() }

  found = spoiled(set_off) + unkept(set_off) + gaps(set_off)

  // The crowd is at ringside, so it's still in her way on any evening that's lost.
  prove if set_off.maam() != :ringside { facts.fell_short(set_off, :clear(:crowd)) }
  found
}

// Lists them by beat, and then in the order that they were made.
fn spoiled(set_off: Chain) -> List<Fault> {
  claim facts.lists_spoiled(set_off, result)
  claim every fault in result { fault is :spoiled(_) and facts.is_true(set_off, fault) }

  him = set_off.stage.marshal else return []
  var found = List<Fault>()
  for at, each in set_off.beats {
    for promise in each.spoiled {
      found.push(:spoiled(Spoiling { promise, at, spot: him.place }))
    }
  }

  found
}

fn unkept(set_off: Chain) -> List<Fault> {
  claim every promise: Promise {
    (any fault in result { fault is :unkept(listed, _) and listed == promise })
      == (set_off.promises.has(promise) and not set_off.was_kept(promise))
  }

  claim every fault in result { facts.is_true(set_off, fault) }

  var found = List<Fault>()
  for promise in set_off.promises {
    if not set_off.was_kept(promise) { found.push(:unkept(promise, reason_for(set_off, promise))) }
  }

  found
}

spec fn has_failed(set_off: Chain, deed: Deed) -> Bool {
  any promise in set_off.promises {
    promise.task.deed == deed and (not set_off.was_kept(promise) or set_off.was_spoiled(promise))
  }
}

// Lists what Maam still needed, apart from the promises that were spoiled or weren't kept.
fn gaps(set_off: Chain) -> List<Fault> {
  claim every fault in result { fault is not :unkept(..) and facts.is_true(set_off, fault) }
  claim every deed: Deed {
    if facts.fell_short(set_off, deed) and not has_failed(set_off, deed) {
      any fault in result { facts.is_about(fault, deed) }
    }
  }

  var found = List<Fault>()
  if not is_promised(set_off, :bring) { found.push(:unasked(Task { who: :awa, deed: :bring })) }
  proof facts.kept_means_done(set_off, :bring)
  ahead = obstacles_ahead(set_off)
  for at, obstacle in ahead {
    invariant every fault in found { fault is not :unkept(..) and facts.is_true(set_off, fault) }
    invariant is_promised(set_off, :bring) or any fault in found { facts.is_about(fault, :bring) }
    invariant every seen in ahead[..at] {
      has_failed(set_off, :clear(seen))
        or any fault in found { facts.is_about(fault, :clear(seen)) }
    }

    if gap_at(set_off, obstacle) is some(fault) { found.push(fault) }
  }

  found
}

// Says why an obstacle is still in Maam's way, unless that's down to a promise that failed.
fn gap_at(set_off: Chain, obstacle: Obstacle) -> Fault? {
  proved require facts.is_ahead(set_off.stage, set_off.maam(), obstacle)
  claim if result is some(fault) {
    fault is not :unkept(..)
      and facts.is_true(set_off, fault)
      and facts.is_about(fault, :clear(obstacle))
  } else {
    has_failed(set_off, :clear(obstacle))
  }

  if set_off.beats.find_last_where(each => each.opened.has(obstacle)) is some(at) {
    // The chain may have ended before the way closed, with Maam already at a standstill.
    closing = min(at + 1, set_off.beats.size - 1)
    proof chain.never_turns_back(set_off, closing, set_off.stage.place_of(obstacle) else :street)
    return :too_early(Lapse { obstacle, at, maam: set_off.beats[closing].maam })
  }

  proof facts.kept_means_done(set_off, :clear(obstacle))
  if is_promised(set_off, :clear(obstacle)) { return none }
  :unasked(Task { who: obstacle.opener, deed: :clear(obstacle) })
}

// Causes come before the failures that only followed from them.
table rank(fault: Fault) -> Int {
  :spoiled(_)                               => 0
  :unkept(_, :missed(_))                    => 1
  :unkept(Promise { cue: :word(_), .. }, _) => 2
  :unasked(_)                               => 3
  :unkept(_, _)                             => 4
  :too_early(_)                             => 5
}

// Returns a sentence or two for each fault.
pub fn explain(set_off: Chain) -> List<Text> {
  claim result.size == faults(set_off).size
  claim every fault in faults(set_off) { result.has(fault_told(fault)) }
  claim every line in result {
    any fault in faults(set_off) { line == fault_told(fault) }
  }

  faults(set_off).sorted_by(fault => rank(fault)).map(fault => fault_told(fault))
}

// This isn't given the chain, so it can say no more than is proved of the fault.
pub fn fault_told(fault: Fault) -> Text {
  match fault {
    :spoiled(Spoiling { promise: Promise { task, cue }, at, spot }) =>
      "{task.who.title} tried to {wording.deed(task.deed)} on beat {at + 1}, but the marshal had "
        + "overheard the promise. He was {spot.at}, and {noticed(cue)}."
    :unkept(Promise { task, cue }, reason) =>
      "{task.who.title} was to {wording.deed(task.deed)} when {task.who.they} {noticed(cue)}. "
        + reason_told(task.who, reason)
    :unasked(task) => "{task.who.title} had made no promise to {wording.deed(task.deed)}."
    :too_early(Lapse { obstacle, at, maam }) =>
      "{capitalized(obstacle.title)} gave way on beats {at + 1} and {at + 2}, but Maam was still "
        + "{maam.at}, and the way closed again."
  }
}

fn noticed(cue: Cue) -> Text {
  "{if cast.medium(cue) == :sight { "saw" } else { "heard" }} {wording.cue(cue)}"
}

fn reason_told(who: Helper, reason: Reason) -> Text {
  match reason {
    :missed(Miss { sign, spot, barrier }) =>
      "It came from {sign.from.title}, but {who.they} was {spot.at}, and {barrier_told(barrier)}."
    :never_set_out => "But Maam never set out."
    :not_that_far => "But Maam never got that far."
    :radioed_ahead => "It never came, because the marshal had radioed ahead."
    :giver_waited(giver) => "It never came, because {giver.title} never got {giver.their} own cue."
    :not_shouted => "But nobody shouted that word."
    :not_started => "But that was only to be passed on, and nobody had promised to start it."
    :not_promised => "But nobody had promised that, so it never came."
  }
}

table barrier_told(barrier: Barrier) -> Str {
  :distance     => "a voice doesn't carry that far"
  :sabars       => "no voice or whistle gets into or out of the circle of sabars"
  :loudspeakers => "the loudspeakers drowned it"
  :walls        => "there's no view between the two"
  :dust         => "the dust hid it"
  :banners      => "the entourage's banners hid it"
}
