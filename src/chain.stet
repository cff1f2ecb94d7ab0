// The chain that one word sets off: beat after beat, until nothing more happens.
import ./arena { Place }
import ./beat { Beat, Sign, Stage }
import ./cast { Cue, Helper, Obstacle, Promise, Task }
import ./senses

// What starts a turn's chain.
pub data Spark { shout: Sign? = none, asked: List<Task> = [] }

pub fn shout(word: Str, from: Place) -> Spark { Spark { shout: Sign { cue: :word(word), from } } }

// The claims are on the type, so that they hold of any chain that's told, judged or explained.
pub type Chain {
  pub readonly stage: Stage,
  pub readonly promises: List<Promise>,
  pub readonly spark: Spark,
  pub readonly beats: List<Beat>,
} where beats.size > 0
  // The first beat is just the spark, and each other follows from the one before.
  claim @beats[0].kept.is_empty() and @beats[0].done == @spark.asked
  claim follows(@stage, Beat { spots: @stage.spots }, @beats[0], @spark.asked, @spark.shout)
  claim every at in 1..@beats.size { follows(@stage, @beats[at - 1], @beats[at], [], none) }
  // A promise is kept on the beat after its cue is first noticed, and at no other time.
  claim every at in 1..@beats.size {
    every promise: Promise {
      @beats[at].kept.has(promise)
        == (@promises.has(promise) and first_notices(@stage, @beats, at - 1, promise))
    }
  }
  // A promise is spoiled just if the marshal had overheard it, and had noticed its cue by the beat
  // on which its maker did.
  claim every at in 0..@beats.size {
    every promise: Promise {
      @beats[at].spoiled.has(promise)
        == (@beats[at].kept.has(promise) and is_forewarned(@stage, @beats, at, promise))
    }
  }
  // After the first beat, nobody does anything but keep promises.
  claim every at in 1..@beats.size {
    @beats[at].done == @beats[at].kept.map(promise => promise.task)
  }
  // The chain never stops while somebody is about to keep one, or Maam is about to take a step.
  claim every promise in @promises { not first_notices(@stage, @beats, @beats.size - 1, promise) }
  claim not could_walk_on(@stage, @beats[@beats.size - 1])
  // Maam never gets past anyone who wasn't persuaded to make way.
  claim passed_nobody(@stage, @beats, @beats[@beats.size - 1].maam)

spec fn follows(stage: Stage, before: Beat, now: Beat, asked: [Task], shout: Sign?) -> Bool {
  beat.ways_follow(before, now, asked)
    and beat.maam_follows(stage, before, now)
    and beat.signs_follow(stage, before, now, shout)
    and beat.spots_follow(stage, before, now)
}

spec fn could_walk_on(stage: Stage, last: Beat) -> Bool {
  last.is_escorted
    and arena.next_on_route(last.maam) is some(ahead)
    and beat.is_way_open(stage, last.opened, ahead)
}

// There was a sign of the agreed cue, and nothing was between it and the one who promised.
pub spec fn could_notice(stage: Stage, now: Beat, promise: Promise) -> Bool {
  any sign in now.signs {
    sign.cue == promise.cue and senses.reaches(stage, now, promise.task.who, sign)
  }
}

spec fn first_notices(stage: Stage, beats: [Beat], at: Int, promise: Promise) -> Bool {
  0 <= at < beats.size
    and could_notice(stage, beats[at], promise)
    and every before in 0..at { not could_notice(stage, beats[before], promise) }
}

// Returns the promises whose cue is noticed for the first time on the last of these beats.
fn due(stage: Stage, promises: [Promise], beats: [Beat]) -> List<Promise> {
  require beats.size > 0
  claim every promise: Promise {
    result.has(promise)
      == (promises.has(promise) and first_notices(stage, beats, beats.size - 1, promise))
  }

  last = beats.size - 1
  promises.filter(promise => {
    beats[last].is_noticed(stage, promise.task.who, promise.cue)
      and not beats[..last].any(before => before.is_noticed(stage, promise.task.who, promise.cue))
  })
}

// The marshal has overheard the promise, and noticed its cue on some beat before `at`.
pub spec fn is_forewarned(stage: Stage, beats: [Beat], at: Int, promise: Promise) -> Bool {
  0 <= at <= beats.size
    and stage.marshal is some(him)
    and him.overheard.has(promise)
    and any before in 0..at {
      senses.is_noticed_at(stage, beats[before], him.place, promise.cue)
    }
}

// Returns those of the promises that the marshal would spoil, if they were kept after these beats.
fn radioed(stage: Stage, promises: [Promise], beats: [Beat]) -> List<Promise> {
  claim every promise: Promise {
    result.has(promise)
      == (promises.has(promise) and is_forewarned(stage, beats, beats.size, promise))
  }

  him = stage.marshal else return []
  promises.filter(promise => {
    him.overheard.has(promise)
      and beats.any(each => each.is_noticed_at(stage, him.place, promise.cue))
  })
}

spec fn was_cleared(beats: [Beat], obstacle: Obstacle) -> Bool {
  any each in beats {
    each.opened.has(obstacle) and each.done.any(task => task.deed == :clear(obstacle))
  }
}

// Maam has had to enter `place` to be where she is.
pub spec fn has_entered(maam: Place, place: Place) -> Bool {
  match place {
    :gate => maam is :gate | :yard | :tunnel | :ringside
    :yard => maam is :yard | :tunnel | :ringside
    :tunnel => maam is :tunnel | :ringside
    :ringside => maam is :ringside
    :street | :stands | :drums => false
  }
}

spec fn passed_nobody(stage: Stage, beats: [Beat], maam: Place) -> Bool {
  every obstacle: Obstacle {
    if stage.place_of(obstacle) is some(place) and has_entered(maam, place) {
      was_cleared(beats, obstacle)
    }
  }
}

// This ends because each promise comes due at most once, and Maam only walks forward.
pub fn run(stage: Stage, promises: [Promise], spark: Spark) -> Chain {
  claim result.stage == stage and result.promises == promises and result.spark == spark

  first = Beat { spots: stage.spots }.next(stage, [], spark.asked, spark.shout)
  var beats: List<Beat> = [first]
  loop {
    // A way that opened on the latest beat may still let Maam through on the next.
    invariant every obstacle in beats[beats.size - 1].opened { was_cleared(beats, obstacle) }

    latest = beats[beats.size - 1]
    kept = due(stage, promises, beats)
    next = latest.next(stage, kept, spoiled: radioed(stage, kept, beats))
    if next.kept.is_empty() and next.maam == latest.maam { break }
    beats.push(next)
  }

  Chain { stage, promises, spark, beats }
}

// How far Maam got.
pub fn Chain.maam(self) -> Place { @beats[@beats.size - 1].maam }

pub fn Chain.was_kept(self, promise: Promise) -> Bool { @beats.any(each => each.kept.has(promise)) }

pub spec fn Chain.was_spoiled(self, promise: Promise) -> Bool {
  any each in @beats { each.spoiled.has(promise) }
}

pub fn Chain.was_noticed(self, who: Helper, cue: Cue) -> Bool {
  @beats.any(each => each.is_noticed(@stage, who, cue))
}

// Over a whole turn, a promise is kept just if its maker could see or hear the cue at some point.
pub proof fn kept_just_when_noticed(set_off: Chain, promise: Promise) {
  claim set_off.was_kept(promise)
    == (set_off.promises.has(promise)
      and any each in set_off.beats { could_notice(set_off.stage, each, promise) })
}

// Maam never gets past anyone on the strength of spoiled promises alone.
pub proof fn spoiled_opens_nothing(set_off: Chain, obstacle: Obstacle, place: Place) {
  require senses.stands_at(set_off.stage, obstacle, place)
  require every task in set_off.spark.asked { task.deed != :clear(obstacle) }
  require every each in set_off.beats {
    every promise in each.kept {
      promise.task.deed != :clear(obstacle) or each.spoiled.has(promise)
    }
  }

  claim every each in set_off.beats { not each.open.has(obstacle) }
  claim not has_entered(set_off.maam(), place)
}

pub spec fn is_on_route(place: Place) -> Bool { place is not :stands | :drums }

// Maam keeps to her route, and skips no place on it.
pub proof fn walks_the_route(set_off: Chain, at: Int, place: Place) {
  require 0 <= at < set_off.beats.size
  decreases at
  claim is_on_route(set_off.beats[at].maam)
  claim if has_entered(set_off.beats[at].maam, place) {
    any each in set_off.beats { each.maam == place }
  }

  if at > 0 { walks_the_route(set_off, at - 1, place) }
}

// She never turns back.
pub proof fn never_turns_back(set_off: Chain, at: Int, place: Place) {
  require 0 <= at < set_off.beats.size
  decreases set_off.beats.size - at
  claim if has_entered(set_off.beats[at].maam, place) { has_entered(set_off.maam(), place) }

  if at + 1 < set_off.beats.size { never_turns_back(set_off, at + 1, place) }
}
