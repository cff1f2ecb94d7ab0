// One sitting at the game: a line comes in, and paragraphs go out.
import ./advice
import ./cast { Promise }
import ./chain { Chain }
import ./drums
import ./evening
import ./game { Act, Game }
import ./guide
import ./parser
import ./season
import ./sentence { Sentence }
import ./story
import ./verdict
import ./vocabulary { Aside }
import ./wording

pub type Session {
  pub readonly game: Game,
  earlier: List<Game> = [],  // These are for undo.
  pub readonly has_quit: Bool = false,
}

type TooLong { count: Int }

pub fn Session.new(number: evening.Number = 1) -> Session {
  Session { game: Game.new(season.deal(number).evening) }
}

pub fn Session.opening(self) -> List<Text> { story.prologue + @evening_opening() + [@prompt()] }

fn Session.evening_opening(self) -> List<Text> {
  tonight = @game.evening
  var paragraphs: List<Text> = [
    "Evening {tonight.number} of {evening.season_length}. {story.air(tonight.air)}",
    guide.obstacles(@game),
  ]
  if tonight.has_marshal { paragraphs.push(story.marshal_on_duty) }
  paragraphs + story.scene(@game)
}

fn Session.prompt(self) -> Text {
  if @game.is_over() {
    "[The drums rest]  NEXT evening, AGAIN, UNDO, SOLUTION or QUIT"
  } else {
    drums.banner(@game.turn, @game.room())
  }
}

spec fn is_overlong(game: Game, words: [Text]) -> Bool {
  not game.is_over() and words.size > game.room()
}

spec fn lists_all(reply: [Text], lines: [Text]) -> Bool {
  every line in lines { reply.has("- {line}") }
}

pub fn Session.respond(edit self, line: Str) -> List<Text> {
  // An overlong command costs nothing, and changes nothing.
  claim if is_overlong(old @game, Sentence.of(line).words) { identical(self, old self) }

  // The prompt shows the room that the next line will be held to.
  claim if not @has_quit and not @game.is_over() {
    result.last() == drums.banner(@game.turn, @game.room())
  }

  // The reply to the turn that ends the evening lists every failed link.
  claim if @earlier.size > old @earlier.size and @game.finale is some(last) {
    lists_all(result, verdict.explain(last))
  }

  reply = @hear(Sentence.of(line)) catch e {
    limit = @game.room()
    ["The drums swallow it: that's {e.count} words, with room for {limit}. No time is lost."]
  }

  if @has_quit { reply } else { reply + [@prompt()] }
}

fn Session.hear(edit self, said: Sentence) -> List<Text> {
  claim fails == is_overlong(old @game, said.words)
  claim if fails { identical(self, old self) }
  claim if succeeds and @earlier.size > old @earlier.size and @game.finale is some(last) {
    lists_all(result, verdict.explain(last))
  }

  words = said.words
  if not @game.is_over() and words.size > @game.room() { fail TooLong { count: words.size } }

  if words.is_empty() { return [] }
  if @game.is_over() {
    // The drums no longer limit a line's length, and the parser relies on that limit.
    if words is [word] and vocabulary.aside_named(word) is some(aside) { return @step_aside(aside) }
    return ["This evening is over."]
  }

  command = parser.parse(said, @game) catch puzzle { return [wording.puzzle(puzzle)] }
  match command {
    :aside(aside) => @step_aside(aside)
    :about(figure) => guide.about(@game, figure)
    :act(act) => @take_turn(act)
  }
}

fn Session.take_turn(edit self, act: Act) -> List<Text> {
  require not @game.is_over()
  claim if @game.finale is some(last) { lists_all(result, verdict.explain(last)) }

  // If the marshal overhears a promise, you're told at once.
  claim every promise: Promise {
    if (old @game).refusal(act) is none and game.is_overheard(old @game, act, promise) {
      result.has(story.marshal_overhears)
    }
  }

  // A refusal is free, and anything else takes just one turn, which can be undone.
  claim if (old @game).refusal(act) is not none {
    identical(self, old self)
  } else {
    @earlier == old @earlier + [old @game]
      and if old @game.turn == drums.last_turn {
        @game.is_over()
      } else {
        @game.turn == old @game.turn + 1
      }
  }

  before = copy @game
  is_overheard = not before.overheard(act).is_empty()
  set_off = @game.play(act) catch reason { return [wording.refusal(reason)] }
  @earlier.push(before)

  var reply = List<Text>()
  if act is :ask(who, favors) {
    agreed = favors.map(favor => wording.agreement(who, favor)).join(" ")
    reply.push("You find {who.title} {@game.you.at}. {agreed}")
  }

  if is_overheard { reply.push(story.marshal_overhears) }
  reply += story.chain_told(set_off, if act is :shout(word) { word } else { none })
  if @game.is_over() { return reply + story.ending(@game) + @reckoning(set_off) }
  reply + story.too_soon(set_off) + story.scene(@game)
}

// Explains each link that failed, even on an evening that was won in spite of it.
fn Session.reckoning(self, finale: Chain) -> List<Text> {
  claim lists_all(result, verdict.explain(finale))
  claim if result.has("Every link held.") {
    finale.maam() == :ringside and every promise in finale.promises {
      finale.was_kept(promise) and not finale.was_spoiled(promise)
    }
  }

  failed = verdict.explain(finale).map(line => "- {line}")
  if failed.is_empty() { return ["Every link held."] }
  heading = if @game.is_won() {
    "Not every link held, though it didn't matter:"
  } else {
    "*** The evening is lost, with Maam still {finale.maam().at}. Here is why. ***"
  }

  [heading] + failed
}

fn Session.step_aside(edit self, aside: Aside) -> List<Text> {
  match aside {
    :help => guide.help(@game)
    :look => guide.look(@game)
    :map => guide.map(@game)
    :who => guide.who(@game)
    :promises => guide.promises(@game)
    :marshal => guide.marshal(@game)
    :hint => advice.hint(@game)
    :solution => advice.solution(season.deal(@game.evening.number).solution)
    :slow => @slow()
    :undo => {
      @game = @earlier.pop() else return ["There's nothing to take back."]
      ["You take that back. {story.whereabouts(@game)}"]
    }
    :again => @begin(Game.new(@game.evening))
    :next => @begin(Game.new(season.deal(@game.evening.number % evening.season_length + 1).evening))
    :quit => {
      @has_quit = true
      ["Ba beneen yoon. Until next time."]
    }
  }
}

fn Session.slow(edit self) -> List<Text> {
  // It works once, changes only the room, and is a step of its own for undo.
  claim if (old @game).slowed_turn is none and old @game.turn < drums.last_turn {
    game.is_only_slowed(old @game, @game) and @earlier == old @earlier + [old @game]
  } else {
    identical(self, old self)
  }

  before = copy @game
  @game.slow() catch reason { return [wording.slow_refusal(reason)] }
  @earlier.push(before)
  ["Mbaye draws out the beat for you."]
}

fn Session.begin(edit self, take fresh: Game) -> List<Text> {
  @earlier.push(replace(edit @game, fresh))
  @evening_opening()
}
