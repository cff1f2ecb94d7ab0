// The chain that one word sets off: beat after beat, until nothing more happens.
import ./arena { Place }
import ./beat { Beat, Sign, Stage }
import ./cast { Cue, Helper, Obstacle, Promise, Task }
import ./senses

// What starts a turn's chain.
pub data Spark { shout: Sign? = none, asked: List<Task> = [] }

pub fn shout(word: Str, from: Place) -> Spark { Spark { shout: Sign { cue: :word(word), from } } }

pub type Chain {
  pub readonly stage: Stage,
  pub readonly promises: List<Promise>,
  pub readonly beats: List<Beat>,
} where beats.size > 0

// There was a sign of the agreed cue, and nothing was between it and the one who promised.
spec fn could_notice(stage: Stage, beat: Beat, promise: Promise) -> Bool {
  any sign in beat.signs {
    sign.cue == promise.cue and senses.reaches(stage, beat, promise.task.who, sign)
  }
}

spec fn first_notices(stage: Stage, beats: [Beat], at: Int, promise: Promise) -> Bool {
  0 <= at < beats.size
    and could_notice(stage, beats[at], promise)
    and every before in 0..at { not could_notice(stage, beats[before], promise) }
}

// Returns the promises whose cue is noticed for the first time on the last of these beats.
fn due(stage: Stage, promises: [Promise], beats: [Beat]) -> List<Promise> {
  require beats.size > 0
  claim every promise: Promise {
    result.has(promise)
      == (promises.has(promise) and first_notices(stage, beats, beats.size - 1, promise))
  }

  last = beats.size - 1
  promises.filter(promise => {
    beats[last].is_noticed(stage, promise.task.who, promise.cue)
      and not beats[..last].any(before => before.is_noticed(stage, promise.task.who, promise.cue))
  })
}

spec fn was_cleared(beats: [Beat], obstacle: Obstacle) -> Bool {
  any each in beats { each.done.any(task => task.deed == :clear(obstacle)) }
}

// Maam has had to enter `place` to be where she is.
spec fn has_entered(maam: Place, place: Place) -> Bool {
  match place {
    :gate => maam is :gate | :yard | :tunnel | :ringside
    :yard => maam is :yard | :tunnel | :ringside
    :tunnel => maam is :tunnel | :ringside
    :ringside => maam is :ringside
    :street | :stands | :drums => false
  }
}

spec fn passed_nobody(stage: Stage, beats: [Beat], maam: Place) -> Bool {
  every obstacle: Obstacle {
    if stage.place_of(obstacle) is some(place) and has_entered(maam, place) {
      was_cleared(beats, obstacle)
    }
  }
}

// This ends because each promise comes due at most once, and Maam only walks forward.
pub fn run(stage: Stage, promises: [Promise], spark: Spark) -> Chain {
  claim result.stage == stage and result.promises == promises

  // A promise is kept on the beat after its cue is first noticed, and at no other time.
  claim result.beats[0].kept.is_empty()
  claim every at in 1..result.beats.size {
    every promise: Promise {
      result.beats[at].kept.has(promise)
        == (promises.has(promise) and first_notices(stage, result.beats, at - 1, promise))
    }
  }

  // The chain never stops while somebody is about to keep one.
  claim every promise in promises {
    not first_notices(stage, result.beats, result.beats.size - 1, promise)
  }

  // After the first beat, nobody does anything but keep promises.
  claim every at in 1..result.beats.size {
    result.beats[at].done == result.beats[at].kept.map(promise => promise.task)
  }

  // Maam never gets past anyone who wasn't persuaded to make way.
  claim passed_nobody(stage, result.beats, result.maam())

  var first = Beat { spots: stage.spots }.next(stage, [], spark.asked)
  if spark.shout is some(sign) { first.signs.push(sign) }
  var beats: List<Beat> = [first]
  loop {
    // A way that opened on the latest beat may still let Maam through on the next.
    invariant every obstacle in beats[beats.size - 1].opened { was_cleared(beats, obstacle) }

    latest = beats[beats.size - 1]
    next = latest.next(stage, due(stage, promises, beats))
    if next.kept.is_empty() and next.maam == latest.maam { break }
    beats.push(next)
  }

  Chain { stage, promises, beats }
}

// How far Maam got.
pub fn Chain.maam(self) -> Place { @beats[@beats.size - 1].maam }

pub fn Chain.was_kept(self, promise: Promise) -> Bool { @beats.any(each => each.kept.has(promise)) }

pub fn Chain.was_noticed(self, who: Helper, cue: Cue) -> Bool {
  @beats.any(each => each.is_noticed(@stage, who, cue))
}
