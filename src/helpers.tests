// What the tests share for reading a line and for playing one. The phrases are in phrases.tests.
import ./cast { Helper }
import ./evening
import ./game { Act, Favor, Game }
import ./parser
import ./sentence { Sentence }
import ./session { Session }
import ./wording

pub const first_evening = Game.new(evening.first())

// Pape has promised to whistle on each of these words.
pub fn listening_for(words: [Text]) -> Game {
  var game = copy first_evening
  _ = game.play(:ask(:pape, words.map(word => Favor.on_cue(:whistle, :word(word)))))
  game
}

// Fails with a Puzzle.
pub fn read_line(line: Str, game: Game = first_evening) -> parser.Command {
  parser.parse(Sentence.of(line), game)
}

pub fn asks(who: Helper, take favors: List<Favor>) -> parser.Command { :act(:ask(who, favors)) }

// What `read_line` gives, as a value that can be compared even if the line is refused.
pub type Reading = understood(parser.Command) | refused(answer: Text)

pub fn reading(line: Str, game: Game = first_evening) -> Reading {
  command = read_line(line, game) catch puzzle { return :refused(wording.puzzle(puzzle)) }
  :understood(command)
}

pub fn expect_heard(line: Str, who: Helper, favors: List<Favor>, game: Game = first_evening) {
  expect (line, reading(line, game)) == (line, :understood(asks(who, favors)))
}

// `answer` is how the refusal begins.
pub fn expect_refused(line: Str, answer: Str = "", game: Game = first_evening) {
  got = reading(line, game)
  begins_so = got is :refused(text) and text.starts_with(answer)
  expect (line, got, begins_so) == (line, got, true)
}

// A meaning of none is a refusal.
pub fn expect_meaning(line: Str, meant: Act?) {
  act = meant else return expect_refused(line)
  expect (line, reading(line)) == (line, :understood(:act(act)))
}

// Types these lines from the start of an evening.
pub fn after(number: Int, lines: [Text]) -> Session {
  var sitting = Session.new(number)
  for line in lines { _ = sitting.respond(line) }
  sitting
}

// Returns the answer to a line that's refused for free, or none if the line changes the game.
pub fn free_refusal(start: Session, line: Str) -> Text? {
  var sitting = copy start
  prompt = sitting.respond("")  // A blank line gets nothing else.
  reply = sitting.respond(line)
  if sitting.game != start.game { return none }
  expect sitting == start
  expect (line, reply[1..]) == (line, prompt[..])
  reply[0]
}

pub fn expect_free_refusal(start: Session, line: Str, answer: Text) {
  expect (line, free_refusal(start, line)) == (line, some(answer))
}
