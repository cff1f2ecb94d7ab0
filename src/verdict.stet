// Finds the links of a chain that failed, and says why each one did.
import ./arena { Barrier, Place }
import ./beat { Sign }
import ./cast { Cue, Deed, Helper, Obstacle, Promise, Task }
import ./chain { Chain }
import ./wording { capitalized }

// The cue came, but `barrier` kept it from someone who was standing at `spot`.
pub data Miss { sign: Sign, spot: Place, barrier: Barrier }

pub type Fault =
  | unkept(Promise, Miss?)  // There's no Miss if the cue never came at all.
  | unasked(Task)
  | too_early(Obstacle, Int)  // It last gave way on this beat, counting from 0.

// Returns the first time that the promise's cue was there, but was out of reach.
fn first_miss(set_off: Chain, promise: Promise) -> Miss? {
  who = promise.task.who
  for each in set_off.beats {
    for sign in each.signs {
      if sign.cue == promise.cue and each.barrier(set_off.stage, who, sign) is some(barrier) {
        return Miss { sign, spot: each.spots.of(who), barrier }
      }
    }
  }

  none
}

// Lists the obstacles that are still between Maam and the ring, nearest first.
pub fn obstacles_ahead(set_off: Chain) -> List<Obstacle> {
  var ahead = List<Obstacle>(), place = set_off.maam()
  while arena.next_on_route(place) is some(next) {
    ahead += beat.blocking(set_off.stage, [], next)
    place = next
  }

  ahead
}

fn is_promised(set_off: Chain, deed: Deed) -> Bool {
  set_off.promises.any(promise => promise.task.deed == deed)
}

pub fn faults(set_off: Chain) -> List<Fault> {
  // Every promise that wasn't kept is listed, and none that was.
  claim every promise: Promise {
    (any fault in result { fault is :unkept(listed, _) and listed == promise })
      == (set_off.promises.has(promise) and not set_off.was_kept(promise))
  }

  var found = List<Fault>()
  for at, promise in set_off.promises {
    invariant every other: Promise {
      (any fault in found { fault is :unkept(listed, _) and listed == other })
        == (set_off.promises[..at].has(other) and not set_off.was_kept(other))
    }

    if not set_off.was_kept(promise) { found.push(:unkept(promise, first_miss(set_off, promise))) }
  }

  found + gaps(set_off)
}

// Lists what Maam still needed, apart from the promises that weren't kept.
fn gaps(set_off: Chain) -> List<Fault> {
  claim every fault in result { fault is not :unkept(..) }

  var found = List<Fault>()
  if not is_promised(set_off, :bring) { found.push(:unasked(Task { who: :awa, deed: :bring })) }
  for obstacle in obstacles_ahead(set_off) {
    if set_off.beats.find_last_where(each => each.opened.has(obstacle)) is some(at) {
      found.push(:too_early(obstacle, at))
    } else if not is_promised(set_off, :clear(obstacle)) {
      found.push(:unasked(Task { who: obstacle.opener, deed: :clear(obstacle) }))
    }
  }

  found
}

// Causes come before the failures that only followed from them.
table rank(fault: Fault) -> Int {
  :unkept(_, some(_))                       => 0
  :unkept(Promise { cue: :word(_), .. }, _) => 1
  :unasked(_)                               => 2
  :unkept(_, _)                             => 3
  :too_early(_, _)                          => 4
}

// Returns a sentence or two for each fault.
pub fn explain(set_off: Chain) -> List<Text> {
  claim result.size == faults(set_off).size

  faults(set_off).sorted_by(fault => rank(fault)).map(fault => explain_fault(set_off, fault))
}

fn explain_fault(set_off: Chain, fault: Fault) -> Text {
  match fault {
    :unkept(Promise { task, cue }, miss) => {
      why = if miss is some(missed) {
        out_of_reach(task.who, missed)
      } else {
        never_came(set_off, cue)
      }

      "{task.who.title} was to {wording.deed(task.deed)} when {task.who.they} "
        + "{if cast.medium(cue) == :sight { "saw" } else { "heard" }} {wording.cue(cue)}. {why}"
    }
    :unasked(task) => "{task.who.title} had made no promise to {wording.deed(task.deed)}."
    :too_early(obstacle, at) => {
      // The chain may have ended before the way closed, with Maam already at a standstill.
      maam = set_off.beats[min(at + 1, set_off.beats.size - 1)].maam
      "{capitalized(obstacle.title)} gave way on beats {at + 1} and {at + 2}, but Maam was still "
        + "{maam.at}, and the way closed again."
    }
  }
}

fn out_of_reach(who: Helper, miss: Miss) -> Text {
  "It came from {miss.sign.from.title}, but {who.they} was {miss.spot.at}, and {barrier_told(miss.barrier)}."
}

table barrier_told(barrier: Barrier) -> Str {
  :distance     => "a voice doesn't carry that far"
  :sabars       => "no voice or whistle gets into or out of the circle of sabars"
  :loudspeakers => "the loudspeakers drowned it"
  :walls        => "there's no view between the two"
  :dust         => "the dust hid it"
  :banners      => "the entourage's banners hid it"
}

fn never_came(set_off: Chain, cue: Cue) -> Text {
  if cue == :maam_coming { return "But Maam never set out." }
  if cue is :maam_at(_) { return "But Maam never got that far." }
  givers = set_off.promises.filter(promise => gives(promise.task, cue))
  if givers.first() is some(Promise { task, .. }) {
    return "It never came, because {task.who.title} never got {task.who.their} own cue."
  }

  if cue is :word(_) {
    "But nobody shouted that word."
  } else {
    "But nobody had promised that, so it never came."
  }
}

fn gives(task: Task, cue: Cue) -> Bool {
  match cue {
    :word(word) => task.deed == :shout(word)
    :wave(who) => task == Task { who, deed: :wave }
    :any_wave => task.deed == :wave
    :whistle => task.deed == :whistle
    :song => task.deed == :clear(:entourage)
    :drum => task.deed == :clear(:crowd)
    :clear(obstacle) => task.deed == :clear(obstacle)
    :maam_at(_) | :maam_coming => task.deed == :bring
  }
}
