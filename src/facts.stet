// What has to have happened in a chain for each thing that the ending says to be true. Only claims
// use this module, and it calls none of the code that finds faults.
import ./arena
import ./beat { Sign, Stage }
import ./cast { Cue, Deed, Obstacle, Promise, Task }
import ./chain { Chain }
import ./senses
import ./verdict { Fault, Lapse, Miss, Reason, Spoiling }

// The cue was there on some beat, whether or not anyone noticed it.
pub spec fn came(set_off: Chain, cue: Cue) -> Bool {
  any each in set_off.beats {
    any sign in each.signs { sign.cue == cue }
  }
}

// A crew that isn't there can't be seen to move off. Game lets nobody wait for that.
pub spec fn can_come(stage: Stage, cue: Cue) -> Bool {
  cue != :clear(:crew) or stage.crew is not none
}

// On one and the same beat, the cue came from there, the helper stood here, and that was between.
pub spec fn was_missed(set_off: Chain, promise: Promise, miss: Miss) -> Bool {
  who = promise.task.who
  miss.sign.cue == promise.cue and any each in set_off.beats {
    each.signs.has(miss.sign)
      and each.spots.of(who) == miss.spot
      and senses.is_hidden_by(miss.barrier, set_off.stage, each, who, miss.sign)
  }
}

// Doing the task would have given the cue. `kept_gives_cue` holds this to what a beat really does.
pub spec fn would_give(task: Task, cue: Cue) -> Bool {
  match task.deed {
    :shout(word) => cue == :word(word)
    :wave => cue == :any_wave or cue == :wave(task.who)
    :whistle => cue == :whistle
    :clear(obstacle) =>
      cue == :clear(obstacle) or (obstacle, cue) is (:entourage, :song) | (:crowd, :drum)
    :bring => false
  }
}

// Someone who's waiting for the same cue could only pass it on, so they aren't why it never came.
spec fn would_start(promise: Promise, cue: Cue) -> Bool {
  would_give(promise.task, cue) and promise.cue != cue
}

spec fn has_spoiled_giver(set_off: Chain, cue: Cue) -> Bool {
  any each in set_off.beats {
    any other in each.spoiled { would_give(other.task, cue) }
  }
}

pub spec fn is_why(set_off: Chain, promise: Promise, reason: Reason) -> Bool {
  cue = promise.cue
  if reason is :missed(miss) { return was_missed(set_off, promise, miss) }
  has_giver = any other in set_off.promises { would_give(other.task, cue) }
  has_starter = any other in set_off.promises { would_start(other, cue) }
  not came(set_off, cue)
    and (reason is :radioed_ahead) == has_spoiled_giver(set_off, cue)
    and match reason {
      :missed(_) => false
      :radioed_ahead => true
      :never_set_out => cue == :maam_coming and every each in set_off.beats { each.maam == :street }
      :not_that_far => cue is :maam_at(place) and not chain.has_entered(set_off.maam(), place)
      :giver_waited(giver) => any other in set_off.promises {
        other.task.who == giver and would_start(other, cue) and not set_off.was_kept(other)
      }
      :not_shouted => cue is :word(_) and not has_starter
      :not_started => has_giver and not has_starter
      :not_promised => cue is not :maam_at(_) | :maam_coming and not has_giver
    }
}

// The obstacle stands on Maam's route, further on than `maam`.
pub spec fn is_ahead(stage: Stage, maam: arena.Place, obstacle: Obstacle) -> Bool {
  stage.place_of(obstacle) is some(place)
    and place is :gate | :yard | :tunnel | :ringside
    and not chain.has_entered(maam, place)
}

spec fn did_lapse(set_off: Chain, lapse: Lapse) -> Bool {
  beats = set_off.beats
  lapse.at < beats.size
    and beats[lapse.at].opened.has(lapse.obstacle)
    and (every later in lapse.at + 1..beats.size { not beats[later].opened.has(lapse.obstacle) })
    and lapse.maam
      == (if lapse.at + 1 < beats.size { beats[lapse.at + 1].maam } else { set_off.maam() })
    and is_ahead(set_off.stage, lapse.maam, lapse.obstacle)
    and is_ahead(set_off.stage, set_off.maam(), lapse.obstacle)
}

// Maam still needed the task, which only this helper can do, and nobody had promised it.
spec fn was_lacking(set_off: Chain, task: Task) -> Bool {
  task.who.can(task.deed)
    and (every promise in set_off.promises { promise.task.deed != task.deed })
    and (task.deed == :bring
      or (task.deed is :clear(obstacle) and is_ahead(set_off.stage, set_off.maam(), obstacle)))
}

spec fn did_spoil(set_off: Chain, spoiling: Spoiling) -> Bool {
  spoiling.at < set_off.beats.size
    and set_off.beats[spoiling.at].spoiled.has(spoiling.promise)
    and set_off.stage.marshal is some(him)
    and him.place == spoiling.spot
}

pub spec fn lists_spoiled(set_off: Chain, faults: [Fault]) -> Bool {
  every each in set_off.beats {
    every promise in each.spoiled { is_listed_spoiled(faults, promise) }
  }
}

pub spec fn is_listed_spoiled(faults: [Fault], promise: Promise) -> Bool {
  any fault in faults { fault is :spoiled(listed) and listed.promise == promise }
}

pub spec fn is_true(set_off: Chain, fault: Fault) -> Bool {
  match fault {
    :spoiled(spoiling) => did_spoil(set_off, spoiling)
    :unkept(promise, reason) =>
      not can_come(set_off.stage, promise.cue) or is_why(set_off, promise, reason)
    :unasked(task) => was_lacking(set_off, task)
    :too_early(lapse) => did_lapse(set_off, lapse)
  }
}

pub spec fn is_about(fault: Fault, deed: Deed) -> Bool {
  match fault {
    :spoiled(spoiling) => spoiling.promise.task.deed == deed
    :unkept(promise, _) => promise.task.deed == deed
    :unasked(task) => task.deed == deed
    :too_early(lapse) => deed == :clear(lapse.obstacle)
  }
}

// Maam needed this deed, and it wasn't done in time.
pub spec fn fell_short(set_off: Chain, deed: Deed) -> Bool {
  match deed {
    :bring => every each in set_off.beats {
      every task in each.done { task.deed != :bring }
    }
    :clear(obstacle) => is_ahead(set_off.stage, set_off.maam(), obstacle)
    :whistle | :wave | :shout(_) => false
  }
}

// A spoiled promise still gives its song or drum, but not the sight of an open way.
pub proof fn kept_gives_cue(set_off: Chain, giver: Promise, cue: Cue) {
  claim if set_off.was_kept(giver)
      and not (set_off.was_spoiled(giver) and cue is :clear(_))
      and would_give(giver.task, cue)
      and can_come(set_off.stage, cue) {
    came(set_off, cue)
  }

  if set_off.beats.find_where(each => each.kept.has(giver)) is some(at)
      and not (set_off.was_spoiled(giver) and cue is :clear(_))
      and would_give(giver.task, cue)
      and can_come(set_off.stage, cue) {
    stage = set_off.stage
    now = set_off.beats[at]
    spot = set_off.beats[at - 1].spots.of(giver.task.who)
    from: arena.Place = match cue {
      :clear(obstacle) => stage.place_of(obstacle) else spot
      :song => stage.entourage
      :drum => :drums
      else => spot
    }

    prove now.done.has(giver.task)
    prove senses.is_given(stage, set_off.beats[at - 1], now, Sign { cue, from })
    prove now.signs.has(Sign { cue, from })
  }
}

// Wherever Maam gets to, she's there to be seen.
pub proof fn maam_is_seen(set_off: Chain, cue: Cue) {
  claim if cue == :maam_coming and not came(set_off, cue) {
    every each in set_off.beats { each.maam == :street }
  }

  claim if cue is :maam_at(place) and chain.has_entered(set_off.maam(), place) {
    came(set_off, cue)
  }

  prove every at in 0..set_off.beats.size {
    set_off.beats[at].maam == :street
      or set_off.beats[at].signs.has(Sign { cue: :maam_coming, from: set_off.beats[at].maam })
  }

  prove every at in 0..set_off.beats.size {
    set_off.beats[at].maam == :street or set_off.beats[at].signs.has(Sign {
      cue: :maam_at(set_off.beats[at].maam),
      from: set_off.beats[at].maam,
    })
  }

  if cue is :maam_at(place) {
    chain.walks_the_route(set_off, set_off.beats.size - 1, place)
  }
}

pub proof fn kept_means_done(set_off: Chain, deed: Deed) {
  claim every promise: Promise {
    if promise.task.deed == deed and set_off.was_kept(promise) {
      any each in set_off.beats {
        each.done.has(promise.task)
          and if deed is :clear(obstacle) {
            each.opened.has(obstacle) or each.spoiled.has(promise)
          } else {
            true
          }
      }
    }
  }
}
