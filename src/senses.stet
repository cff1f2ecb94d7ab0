// What HELP, MAP and the evening's first lines tell the player about seeing and hearing. Only
// claims use this module. It shares no table with the code that it judges, and has to stay that
// way.
import ./arena { Air, Barrier, Medium, Place }
import ./beat { Beat, Sign, Stage }
import ./cast { Cue, Helper, Obstacle, Spots, Task }

// A line joins these two on MAP's drawing.
pub spec fn are_adjacent(a: Place, b: Place) -> Bool {
  match a {
    :street => b is :gate
    :gate => b is :street | :yard
    :yard => b is :gate | :stands | :tunnel
    :stands => b is :yard | :ringside
    :tunnel => b is :yard | :ringside
    :ringside => b is :stands | :tunnel | :drums
    :drums => b is :ringside
  }
}

// MAP's "You can see" column, on a clear evening.
spec fn has_view(a: Place, b: Place) -> Bool {
  match a {
    :street => b is :gate | :stands
    :gate => b is :street | :yard | :stands
    :yard => b is :gate | :stands
    :stands => b is :street | :gate | :yard | :ringside | :drums
    :tunnel => b is :ringside
    :ringside => b is :stands | :tunnel | :drums
    :drums => b is :stands | :ringside
  }
}

// This barrier is really there, between two places, for a cue that travels in this way.
pub spec fn stops(
  barrier: Barrier,
  medium: Medium,
  from: Place,
  to: Place,
  air: Air,
  banners: Place?,
) -> Bool {
  from != to and match barrier {
    :distance => medium == :voice and not are_adjacent(from, to)
    :sabars => medium is :voice | :whistle and (from == :drums or to == :drums)
    :loudspeakers => medium == :voice and air == :loudspeakers
    :walls => medium == :sight and not has_view(from, to)
    :dust => medium == :sight
      and air == :dust
      and (from, to) is (:stands, :street | :gate | :drums) | (:street | :gate | :drums, :stands)
    :banners => medium == :sight and (banners == from or banners == to)
  }
}

// A cue arrives unless something stops it.
pub spec fn carries(medium: Medium, from: Place, to: Place, air: Air, banners: Place?) -> Bool {
  every barrier: Barrier { not stops(barrier, medium, from, to, air, banners) }
}

spec fn medium_of(cue: Cue) -> Medium {
  match cue {
    :word(_) | :song => :voice
    :whistle => :whistle
    :drum => :drum
    :wave(_) | :any_wave | :clear(_) | :maam_at(_) | :maam_coming => :sight
  }
}

spec fn raised_banners(stage: Stage, now: Beat) -> Place? {
  if now.open.has(:entourage) { none } else { stage.entourage }
}

// The sign reaches this helper, where they stand on this beat.
pub spec fn reaches(stage: Stage, now: Beat, who: Helper, sign: Sign) -> Bool {
  carries(medium_of(sign.cue), sign.from, now.spots.of(who), stage.air, raised_banners(stage, now))
}

// Anyone who stood at `spot` on this beat would see or hear the cue.
pub spec fn is_noticed_at(stage: Stage, now: Beat, spot: Place, cue: Cue) -> Bool {
  any sign in now.signs {
    sign.cue == cue
      and carries(medium_of(cue), sign.from, spot, stage.air, raised_banners(stage, now))
  }
}

pub spec fn is_hidden_by(
  barrier: Barrier,
  stage: Stage,
  now: Beat,
  who: Helper,
  sign: Sign,
) -> Bool {
  banners = raised_banners(stage, now)
  stops(barrier, medium_of(sign.cue), sign.from, now.spots.of(who), stage.air, banners)
}

pub spec fn stands_at(stage: Stage, obstacle: Obstacle, place: Place) -> Bool {
  match obstacle {
    :steward => place == :gate
    :entourage => place == stage.entourage
    :crew => stage.crew == place
    :crowd => place == :ringside
  }
}

// What a task gives others to notice, if its doer was standing at `spot`.
pub spec fn is_signal(stage: Stage, task: Task, spot: Place, sign: Sign) -> Bool {
  match sign.cue {
    :word(word) => task.deed == :shout(word) and sign.from == spot
    :wave(who) => task.deed == :wave and task.who == who and sign.from == spot
    :any_wave => task.deed == :wave and sign.from == spot
    :whistle => task.deed == :whistle and sign.from == spot
    :song => task.deed == :clear(:entourage) and sign.from == stage.entourage
    :drum => task.deed == :clear(:crowd) and sign.from == :drums
    :clear(_) | :maam_at(_) | :maam_coming => false
  }
}

// An open way is seen where its obstacle stands, and Maam wherever she is, once she has set out.
pub spec fn is_sight(stage: Stage, open: [Obstacle], maam: Place, sign: Sign) -> Bool {
  match sign.cue {
    :clear(obstacle) => open.has(obstacle) and stands_at(stage, obstacle, sign.from)
    :maam_at(place) => maam != :street and sign.from == maam and place == maam
    :maam_coming => maam != :street and sign.from == maam
    :word(_) | :wave(_) | :any_wave | :whistle | :song | :drum => false
  }
}

// All that there is to see and hear on a beat, apart from the player's own shout.
pub spec fn is_given(stage: Stage, before: Beat, now: Beat, sign: Sign) -> Bool {
  is_sight(stage, now.open, now.maam, sign)
    or any task in now.done { is_signal(stage, task, before.spots.of(task.who), sign) }
}

pub spec fn spot_at_work(stage: Stage, before: Spots, tried: [Obstacle], who: Helper) -> Place {
  match who {
    :fatou if tried.has(:steward) => :gate
    :yacine if tried.has(:entourage) => stage.entourage
    :samba if tried.has(:crew) => stage.crew else stage.spots.of(:samba)
    :mbaye if tried.has(:crowd) => :drums
    else => before.of(who)
  }
}

// Where a beat leaves a helper. Nobody moves but to do their own job, spoiled or not.
pub spec fn spot_after(stage: Stage, before: Beat, now: Beat, who: Helper) -> Place {
  if who == :awa and now.is_escorted { return now.maam }
  tried = Obstacle.all.filter(obstacle => now.done.any(task => task.deed == :clear(obstacle)))
  spot_at_work(stage, before.spots, tried, who)
}
