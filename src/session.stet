// One sitting at the game: a line comes in, and paragraphs go out.
import ./drums { Turn }

pub type Session { pub readonly turn: Turn = 1, pub readonly has_quit: Bool = false }

pub fn Session.new() -> Session { Session {} }

pub fn Session.opening(self) -> List<Text> { ["ONE WORD OVER THE DRUMS", drums.banner(@turn)] }

pub fn Session.respond(edit self, line: Str) -> List<Text> {
  words = drums.words_of(line)
  if words.size > drums.word_limit(@turn) {
    return ["The drums swallow that.", drums.banner(@turn)]
  }

  if words == ["quit"] or @turn == drums.last_turn {
    @has_quit = true
    return []
  }

  @turn += 1
  [drums.banner(@turn)]
}
