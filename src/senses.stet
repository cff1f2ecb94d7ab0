// What HELP, MAP and the evening's first lines tell the player about seeing and hearing. Only
// claims use this module. It shares no table with the code that it judges, and has to stay that
// way.
import ./arena { Air, Barrier, Medium, Place }

// A line joins these two on MAP's drawing.
spec fn are_adjacent(a: Place, b: Place) -> Bool {
  match a {
    :street => b is :gate
    :gate => b is :street | :yard
    :yard => b is :gate | :stands | :tunnel
    :stands => b is :yard | :ringside
    :tunnel => b is :yard | :ringside
    :ringside => b is :stands | :tunnel | :drums
    :drums => b is :ringside
  }
}

// MAP's "You can see" column, on a clear evening.
spec fn has_view(a: Place, b: Place) -> Bool {
  match a {
    :street => b is :gate | :stands
    :gate => b is :street | :yard | :stands
    :yard => b is :gate | :stands
    :stands => b is :street | :gate | :yard | :ringside | :drums
    :tunnel => b is :ringside
    :ringside => b is :stands | :tunnel | :drums
    :drums => b is :stands | :ringside
  }
}

// This barrier is really there, between two places, for a cue that travels in this way.
pub spec fn stops(
  barrier: Barrier,
  medium: Medium,
  from: Place,
  to: Place,
  air: Air,
  banners: Place?,
) -> Bool {
  from != to and match barrier {
    :distance => medium == :voice and not are_adjacent(from, to)
    :sabars => medium is :voice | :whistle and (from == :drums or to == :drums)
    :loudspeakers => medium == :voice and air == :loudspeakers
    :walls => medium == :sight and not has_view(from, to)
    :dust => medium == :sight
      and air == :dust
      and (from, to) is (:stands, :street | :gate | :drums) | (:street | :gate | :drums, :stands)
    :banners => medium == :sight and (banners == from or banners == to)
  }
}

// A cue arrives unless something stops it.
pub spec fn carries(medium: Medium, from: Place, to: Place, air: Air, banners: Place?) -> Bool {
  every barrier: Barrier { not stops(barrier, medium, from, to, air, banners) }
}
