// A line's words, and where its commas fell.
import ./drums

// These all part one phrase from the next, and are heard as a comma is.
const commas = ascii_set(",;.!?&")

pub type Sentence {
  pub readonly words: List<Text> = [],
  pub readonly follows_comma: List<Bool> = [],  // There's one for each word.
} where words.size == follows_comma.size

pub fn Sentence.of(line: Str) -> Sentence {
  var words = List<Text>(), follows_comma = List<Bool>()

  // The sentence goes on after the mark in `shout "Go!" when Maam comes`.
  var marked = Text(line)
  for quote in ["\"", "'", "”", "’"] { marked = marked.replace("!{quote}", " {quote}") }
  for phrase in marked.split_in(commas) {
    for at, word in drums.words_of(phrase) {
      follows_comma.push(at == 0 and not words.is_empty())
      words.push(word)
    }
  }

  Sentence { words, follows_comma }
}

pub fn Sentence.from(self, start: Size) -> Sentence {
  Sentence { words: @words[start..], follows_comma: @follows_comma[start..] }
}

// Leaves out the words from `start` up to `end`, and any comma before them.
pub fn Sentence.cut(self, start: Size, end: Size) -> Sentence {
  Sentence {
    words: @words[..start] + @words[end..],
    follows_comma: @follows_comma[..start] + @follows_comma[end..],
  }
}

// Moves the words from `start` on to the front.
pub fn Sentence.rotated(self, start: Size) -> Sentence {
  Sentence {
    words: @words[start..] + @words[..start],
    follows_comma: @follows_comma[start..] + @follows_comma[..start],
  }
}

// The words from `start` to the next comma.
pub fn Sentence.phrase_at(self, start: Size) -> [Text] {
  require start < @words.size

  next = @follows_comma[start + 1..].find(true) else return @words[start..]
  @words[start..start + 1 + next]
}

// Puts an "and" in place of the comma before the word at `at`.
pub fn Sentence.with_and(self, at: Size) -> Sentence {
  Sentence {
    words: @words[..at] + ["and"] + @words[at..],
    follows_comma: @follows_comma[..at] + [false, false] + @follows_comma[at + 1..],
  }
}

expect Sentence.of(", Pape,, wave now; shout go,") == Sentence {
  words: ["pape", "wave", "now", "shout", "go"],
  follows_comma: [false, true, false, true, false],
}

test "commas change no word, and so no count of words" (phrases: List<Text>) {
  line = phrases.join(each(",", ";", ".", "!", "?", "&"))
  expect Sentence.of(line).words == drums.words_of(line)
}
