// What's settled before an evening begins: the air, everyone's errands, and the entourage's rites.
import ./arena { Air, Place }
import ./beat { Stage }
import ./cast { Helper, Spots }
import ./drums { Turn }

pub const season_length = 99

pub type Number = Int where 1 <= it <= season_length

pub data Move { turn: Turn, to: Place }

// Where someone goes during the evening. The moves are in order.
pub data Round { start: Place, moves: List<Move> = [] }

pub fn Round.at(self, turn: Turn) -> Place {
  @moves.last_where(move => move.turn <= turn)?.to else @start
}

pub data Evening {
  number: Number,
  air: Air,
  rounds: [Round; 6],  // These are in the order of Helper's table.
  entourage: Round,
  crew: Place?,
  has_marshal: Bool = false,
}

pub fn Evening.round_of(self, who: Helper) -> read Round { @rounds[Int(who)] }

// How the arena stands on a turn, if everyone is left to their errands.
pub fn Evening.stage(self, turn: Turn) -> Stage {
  var spots = Spots.all_at(:street)
  for who in Helper.all { spots.put(who, @round_of(who).at(turn)) }
  Stage { air: @air, spots, entourage: @entourage.at(turn), crew: @crew }
}

fn round(start: Place, moves: [(Turn, Place)]) -> Round {
  Round { start, moves: moves.map(((turn, to)) => Move { turn, to }) }
}

// The first evening is laid out by hand, to be gentle, and so that the opening's examples work.
pub fn first() -> Evening {
  Evening {
    number: 1,
    air: :clear,
    rounds: [
      round(:street, [(4, :yard), (7, :street)]),
      round(:gate, [(3, :stands), (8, :yard)]),
      round(:tunnel, [(3, :street), (6, :stands)]),
      round(:ringside, [(4, :tunnel), (7, :stands)]),
      round(:stands, [(5, :gate), (9, :ringside)]),
      round(:drums, []),
    ],
    entourage: round(:yard, [(4, :ringside), (8, :tunnel)]),
    crew: none,
  }
}

test "people move on the turn that their errand names" {
  expect first().stage(2).spots.of(:fatou) == :gate
  expect first().stage(3).spots.of(:fatou) == :stands
  expect first().stage(10).spots.of(:fatou) == :yard
  expect first().stage(7).entourage == :ringside and first().stage(8).entourage == :tunnel
}
