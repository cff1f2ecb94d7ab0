// Deals the season's evenings. A number always gives the same evening.
import random { Rng }
import ./arena { Air, Place }
import ./cast { Helper }
import ./evening { Evening, Move, Number, Round }
import ./game { Act }
import ./planner

const first_with_marshal = 10

pub data Deal { evening: Evening, solution: List<Act> }

// Draws evenings until the planner has won one.
pub fn deal(number: Number) -> Deal {
  claim planner.wins(result.evening, result.solution)

  var rng = random.new(number)
  var tonight = if number == 1 { evening.first() } else { draw(number, edit rng) }
  loop {
    if planner.plan(tonight) is some(solution) {
      if number >= first_with_marshal { return with_marshal(tonight) }
      return Deal { evening: tonight, solution }
    }

    tonight = draw(number, edit rng)
  }
}

// He joins an evening once it has been chosen, so that he has no bearing on which one that is.
fn with_marshal(chosen: Evening) -> Deal {
  tonight = Evening { ..chosen, has_marshal: true }
  solution =
    planner.plan(tonight) else panic("each of the season's evenings can be won in spite of him")
  Deal { evening: tonight, solution }
}

// The first few evenings bring in one difficulty at a time, and then they come in every mixture.
table conditions(place_in_cycle: Int) -> (Air, Bool) {
  0    => (:clear, false)
  1    => (:clear, true)
  2    => (:loudspeakers, false)
  3    => (:dust, false)
  4    => (:loudspeakers, true)
  else => (:dust, true)
}

table haunts(who: Helper) -> List<Place> {
  :awa    => [:street, :gate, :yard, :stands]
  :fatou  => [:street, :gate, :yard, :stands, :tunnel, :ringside]
  :pape   => [:street, :gate, :yard, :stands, :tunnel]
  :yacine => [:gate, :yard, :stands, :tunnel, :ringside, :drums]
  :samba  => Place.all
  :mbaye  => [:drums]
}

fn draw(number: Number, edit rng: Rng) -> Evening {
  (air, has_crew) = conditions((number - 1) % 6)
  var rounds = [Round { start: :drums }; 6]
  for who in Helper.all {
    if who != :mbaye {
      rounds[Int(who)] = errands(rng.sample(haunts(who), 3), edit rng)
    }
  }

  // The entourage ends its rites on Maam's route, and any crew takes the other stretch of it.
  (last_stop, other): (Place, Place) = if rng.below(2) == 0 {
    (:yard, :tunnel)
  } else {
    (:tunnel, :yard)
  }

  early_stops: List<Place> = [:stands, :ringside, other]
  entourage = errands(rng.sample(early_stops, 2) + [last_stop], edit rng)
  Evening { number, air, rounds, entourage, crew: if has_crew { other } else { none } }
}

// Everyone has settled by turn 9, when the player picks a place to stand.
fn errands(stops: [Place], edit rng: Rng) -> Round {
  require stops.size == 3

  moves: List<Move> = [
    Move { turn: 3 + rng.below(3), to: stops[1] },
    Move { turn: 6 + rng.below(4), to: stops[2] },
  ]
  Round { start: stops[0], moves }
}
