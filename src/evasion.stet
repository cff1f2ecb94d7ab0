// Orders a plan's requests, and spends the spare turns, so that the marshal can't stop it.
import ./arena { Place }
import ./cast { Promise }
import ./drums { Turn }
import ./game { Act, Game }

// All that bears on the rest of the evening, whatever order of acts led to it. The player can walk
// anywhere in a turn, so their own place matters only if it's the entourage's.
data Position {
  turn: Turn,
  is_at_rites: Bool,
  marshal: Place,
  overheard: List<Promise>,
  waiting: List<Size>,
}

data Search { requests: List<Act>, finish: List<Act>, tried: Set<Position> = Set() }

// Returns a winning act for each turn that's left: all the `requests`, some walks, and then
// `finish`.
pub fn schedule(game: Game, requests: [Act], finish: [Act]) -> List<Act>? {
  var search = Search { requests, finish }
  search.win(game, List.filled_by(requests.size, at => at))
}

// `waiting` has the index of each request that's still to be made.
fn Search.win(edit self, game: Game, waiting: [Size]) -> List<Act>? {
  if game.is_over() {
    return if game.is_won() { List<Act>() } else { none }
  }

  him = game.marshal else panic("only the marshal's evenings need this search")
  position = Position {
    turn: game.turn,
    is_at_rites: game.you == game.evening.entourage.at(game.turn),
    marshal: him.place,
    overheard: him.overheard.sorted_by(promise => Int(promise.task.who)),
    waiting,
  }

  if @tried.has(position) { return none }
  @tried.add(position)

  for act in @choices(game, waiting) {
    var next = copy game
    _ = next.play(act) catch _ { continue }
    var acts = @win(next, waiting.filter(at => @requests[at] != act)) else continue
    acts.insert(0, act)
    return acts
  }

  none
}

fn Search.choices(self, game: Game, waiting: [Size]) -> List<Act> {
  left = drums.last_turn - game.turn + 1
  if left <= @finish.size { return [@finish[@finish.size - left]] }
  asking = waiting.map(at => @requests[at])
  if left == @finish.size + waiting.size { return asking }
  asking + [:wait] + Place.all.filter(place => place != game.you).map(place => Act.go(place))
}
