// One beat of a turn: who does what, how far Maam walks, and what there is to see and hear.
import ./arena { Air, Barrier, Place }
import ./cast { Cue, Helper, Obstacle, Promise, Spots, Task }
import ./marshal { Marshal }
import ./senses

// How the arena stands as a turn begins. Where the player is has no bearing on it.
pub data Stage { air: Air, spots: Spots, entourage: Place, crew: Place?, marshal: Marshal? = none }

pub fn Stage.place_of(self, obstacle: Obstacle) -> Place? {
  claim every place: Place { (result == place) == senses.stands_at(self, obstacle, place) }

  match obstacle {
    :steward => :gate
    :entourage => @entourage
    :crew => @crew
    :crowd => :ringside
  }
}

// A cue that's there to be noticed.
pub data Sign { cue: Cue, from: Place }

pub data Beat {
  spots: Spots,
  kept: List<Promise> = [],
  spoiled: List<Promise> = [],  // These are kept too, but the marshal has radioed ahead.
  done: List<Task> = [],
  opened: List<Obstacle> = [],  // These gave way on this very beat.
  open: List<Obstacle> = [],    // These gave way on this beat or the one before.
  maam: Place = :street,
  is_escorted: Bool = false,
  signs: List<Sign> = [],
}

// Returns what stops this helper from noticing the sign, or none if nothing does.
pub fn Beat.barrier(self, stage: Stage, who: Helper, sign: Sign) -> Barrier? {
  claim (result is none) == senses.reaches(stage, self, who, sign)
  claim if result is some(blamed) { senses.is_hidden_by(blamed, stage, self, who, sign) }

  @barrier_at(stage, @spots.of(who), sign)
}

fn Beat.barrier_at(self, stage: Stage, spot: Place, sign: Sign) -> Barrier? {
  // The entourage lowers its banners while it makes way.
  banners: Place? = if @open.has(:entourage) { none } else { stage.entourage }
  arena.barrier(cast.medium(sign.cue), sign.from, spot, stage.air, banners)
}

pub fn Beat.is_noticed(self, stage: Stage, who: Helper, cue: Cue) -> Bool {
  @signs.any(sign => sign.cue == cue and @barrier(stage, who, sign) is none)
}

pub fn Beat.is_noticed_at(self, stage: Stage, spot: Place, cue: Cue) -> Bool {
  claim result == senses.is_noticed_at(stage, self, spot, cue)

  @signs.any(sign => sign.cue == cue and @barrier_at(stage, spot, sign) is none)
}

// Lists whoever would stop Maam from entering a place.
pub fn blocking(stage: Stage, open: [Obstacle], place: Place) -> List<Obstacle> {
  Obstacle.all.filter(obstacle => stage.place_of(obstacle) == place and not open.has(obstacle))
}

// Returns where Maam is after one more step on Awa's arm.
fn step(stage: Stage, open: [Obstacle], maam: Place) -> Place {
  ahead = arena.next_on_route(maam) else return maam
  if blocking(stage, open, ahead).is_empty() { ahead } else { maam }
}

// A way is open only if someone cleared it on this beat or the one before, either as they were
// `asked` to at once or by a promise that wasn't spoiled.
pub spec fn ways_follow(before: Beat, now: Beat, asked: [Task]) -> Bool {
  every obstacle: Obstacle {
    now.opened.has(obstacle)
        == (asked.any(task => task.deed == :clear(obstacle))
          or now.kept.any(each => each.task.deed == :clear(obstacle) and not now.spoiled.has(each)))
      and now.open.has(obstacle) == (now.opened.has(obstacle) or before.opened.has(obstacle))
  }
}

pub spec fn is_way_open(stage: Stage, open: [Obstacle], place: Place) -> Bool {
  every obstacle: Obstacle {
    not senses.stands_at(stage, obstacle, place) or open.has(obstacle)
  }
}

// Maam takes a step just when she has Awa's arm and the whole way ahead is open.
pub spec fn maam_follows(stage: Stage, before: Beat, now: Beat) -> Bool {
  now.is_escorted == (before.is_escorted or now.done.any(task => task.deed == :bring))
    and if arena.next_on_route(before.maam) is some(ahead)
        and now.is_escorted
        and is_way_open(stage, now.open, ahead) {
          now.maam == ahead
        } else {
          now.maam == before.maam
        }
}

// Every cue that's given is there to notice, from the right place, and no other is. `shout` is the
// player's.
pub spec fn signs_follow(stage: Stage, before: Beat, now: Beat, shout: Sign?) -> Bool {
  every sign: Sign {
    now.signs.has(sign) == (shout == sign or senses.is_given(stage, before, now, sign))
  }
}

pub spec fn spots_follow(stage: Stage, before: Beat, now: Beat) -> Bool {
  every who: Helper {
    now.spots.of(who) == senses.spot_after(stage, before, now, who)
  }
}

// Returns the beat after this one. On it, people keep the promises in `kept`, and do what they've
// just been `asked`, and the player may `shout`. The promises in `spoiled` open no way.
pub fn Beat.next(
  self,
  stage: Stage,
  kept: [Promise],
  asked: [Task] = [],
  shout: Sign? = none,
  spoiled: [Promise] = [],
) -> Beat {
  claim result.kept == kept and result.done == kept.map(promise => promise.task) + asked
  claim result.spoiled == spoiled
  claim ways_follow(self, result, asked)
  claim maam_follows(stage, self, result)
  claim signs_follow(stage, self, result, shout)
  claim spots_follow(stage, self, result)

  done = kept.map(promise => promise.task) + asked
  tried = Obstacle.all.filter(obstacle => done.any(task => task.deed == :clear(obstacle)))
  opened = Obstacle.all.filter(obstacle => {
    asked.any(task => task.deed == :clear(obstacle))
      or kept.any(each => each.task.deed == :clear(obstacle) and not spoiled.has(each))
  })

  open = opened + @opened
  is_escorted = @is_escorted or done.any(task => task.deed == :bring)
  maam = if is_escorted { step(stage, open, @maam) } else { @maam }

  var spots = at_work(stage, @spots, tried)
  if is_escorted { spots.put(:awa, maam) }

  var signs = all_signals(stage, @spots, done) + sights(stage, open, maam)
  if shout is some(sign) { signs.push(sign) }
  Beat { spots, kept, spoiled, done, opened, open, maam, is_escorted, signs }
}

// Returns where everyone is once these obstacles' openers have gone to them.
fn at_work(stage: Stage, before: Spots, tried: [Obstacle]) -> Spots {
  claim every who: Helper {
    result.of(who) == senses.spot_at_work(stage, before, tried, who)
  }

  var spots = before
  for obstacle in tried { spots.put(obstacle.opener, workplace(stage, obstacle)) }

  spots
}

// Where a helper goes to clear an obstacle.
fn workplace(stage: Stage, obstacle: Obstacle) -> Place {
  if obstacle == :crowd { return :drums }
  stage.place_of(obstacle) else stage.spots.of(obstacle.opener)  // There may be no crew tonight.
}

fn all_signals(stage: Stage, spots: Spots, done: [Task]) -> List<Sign> {
  claim every sign: Sign {
    result.has(sign) == any task in done { senses.is_signal(stage, task, spots.of(task.who), sign) }
  }

  done.flat_map(task => signals(stage, task, spots.of(task.who)))
}

// What a task gives others to notice, for one beat. `from` is where its doer was standing.
fn signals(stage: Stage, task: Task, from: Place) -> List<Sign> {
  claim every sign: Sign {
    result.has(sign) == senses.is_signal(stage, task, from, sign)
  }

  match task.deed {
    :shout(word) => [Sign { cue: :word(word), from }]
    :whistle => [Sign { cue: :whistle, from }]
    :wave => [Sign { cue: :wave(task.who), from }, Sign { cue: :any_wave, from }]
    :clear(:entourage) => [Sign { cue: :song, from: stage.entourage }]
    :clear(:crowd) => [Sign { cue: :drum, from: :drums }]
    :clear(:steward) | :clear(:crew) | :bring => []
  }
}

// What stays in view for as long as it's so.
fn sights(stage: Stage, open: [Obstacle], maam: Place) -> List<Sign> {
  claim every sign: Sign { result.has(sign) == senses.is_sight(stage, open, maam, sign) }

  var signs = List<Sign>()
  for obstacle in open {
    if stage.place_of(obstacle) is some(from) { signs.push(Sign { cue: :clear(obstacle), from }) }
  }

  if maam != :street {
    signs.push(Sign { cue: :maam_at(maam), from: maam })
    signs.push(Sign { cue: :maam_coming, from: maam })
  }

  signs
}
