// The arena: its places, and what can be seen and heard from where.
import ./senses

pub table Place | title: Str   | at: Str {
  street        | "the street" | "in the street"
  gate          | "the gate"   | "at the gate"
  yard          | "the yard"   | "in the yard"
  stands        | "the stands" | "in the stands"
  tunnel        | "the tunnel" | "in the tunnel"
  ringside      | "ringside"   | "at ringside"
  drums         | "the drums"  | "at the drums"
}

// Maam can't manage the stairs, so she has only one way in.
pub table next_on_route(place: Place) -> Place? {
  :street                        => :gate
  :gate                          => :yard
  :yard                          => :tunnel
  :tunnel                        => :ringside
  :ringside or :stands or :drums => none
}

// What's in the air for the whole of one evening.
pub type Air = clear | dust | loudspeakers

// The ways that a cue can travel.
pub type Medium = voice | whistle | drum | sight

// The reasons that it may not arrive.
pub type Barrier = distance | sabars | loudspeakers | walls | dust | banners

type Pair = (Place, Place)

const neighbors: List<Pair> = [
  (:street, :gate),
  (:gate, :yard),
  (:yard, :stands),
  (:yard, :tunnel),
  (:stands, :ringside),
  (:tunnel, :ringside),
  (:ringside, :drums),
]

const long_views: List<Pair> = [(:stands, :street), (:stands, :gate), (:stands, :drums)]

// These neighbors can't see each other, because the tunnel bends.
const blind_corners: List<Pair> = [(:yard, :tunnel)]

fn joins(pairs: [Pair], a: Place, b: Place) -> Bool { pairs.has((a, b)) or pairs.has((b, a)) }

// Returns what stops a cue on its way, or none if it arrives. `banners` is where the rival's
// entourage has its banners raised.
pub fn barrier(medium: Medium, from: Place, to: Place, air: Air, banners: Place?) -> Barrier? {
  // Nobody misses what happens beside them, and nobody misses the drum.
  claim if from == to or medium == :drum { result is none }

  // A cue arrives just when the player has been told that it will, and what's blamed is there.
  claim (result is none) == senses.carries(medium, from, to, air, banners)
  claim if result is some(blamed) { senses.stops(blamed, medium, from, to, air, banners) }

  if from == to { return none }
  is_by_drums = from == :drums or to == :drums
  match medium {
    :drum => none
    :whistle | :voice if is_by_drums => :sabars
    :whistle => none
    :voice if not joins(neighbors, from, to) => :distance
    :voice => if air == :loudspeakers { :loudspeakers } else { none }
    :sight => sight_barrier(from, to, air, banners)
  }
}

fn sight_barrier(from: Place, to: Place, air: Air, banners: Place?) -> Barrier? {
  is_long = joins(long_views, from, to)
  is_short = joins(neighbors, from, to) and not joins(blind_corners, from, to)
  if not is_long and not is_short { return :walls }
  if is_long and air == :dust { return :dust }
  if banners == from or banners == to { return :banners }
  none
}

// If you can see or hear me, then I can see or hear you.
pub proof fn works_both_ways(medium: Medium, a: Place, b: Place, air: Air, banners: Place?) {
  claim barrier(medium, a, b, air, banners) == barrier(medium, b, a, air, banners)
}

// Lists the other places that a cue reaches, if no banners are in its way.
pub fn reach(medium: Medium, from: Place, air: Air) -> List<Place> {
  claim every to: Place {
    result.has(to) == (to != from and senses.carries(medium, from, to, air, none))
  }

  Place.all.filter(to => to != from and barrier(medium, from, to, air, none) is none)
}

expect reach(:voice, :yard, :clear) == [:gate, :stands, :tunnel]
expect reach(:voice, :ringside, :clear) == [:stands, :tunnel]
expect reach(:voice, :drums, :clear).is_empty()
expect reach(:voice, :yard, :loudspeakers).is_empty()
expect reach(:whistle, :street, :loudspeakers) == [:gate, :yard, :stands, :tunnel, :ringside]
expect reach(:drum, :drums, :dust).size == 6
expect reach(:sight, :stands, :clear) == [:street, :gate, :yard, :ringside, :drums]
expect reach(:sight, :stands, :dust) == [:yard, :ringside]
expect reach(:sight, :tunnel, :clear) == [:ringside]
expect barrier(:sight, :gate, :yard, :clear, :yard) == :banners
expect barrier(:sight, :gate, :stands, :clear, :yard) is none
expect barrier(:voice, :gate, :yard, :clear, :yard) is none
