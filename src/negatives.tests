// A request with a negative is refused, and not heard as its opposite.
import ./cue_parser
import ./helpers { asks, expect_refused, listening_for, read_line }
import ./phrases { wordings }

expect read_line("ask Awa not to wave") fails :negative("not")

expect read_line("tell Pape he shouldn't wave when Maam comes") fails :negative("shouldnt")
expect read_line("tell Pape to wave if he cannot see Maam") fails :negative("cannot")
expect read_line("tell Pape to wave when the gate is no longer clear") fails :negative("no")

expect cue_parser.reject_negatives(["gate", "isnt", "clear"]) fails :negative("isnt")

test "a negative can still be a word to shout" {
  cue_parser.reject_negatives(["i", "shout", "never"])
}

// These come from English grammar, and not from the parser's list.
fn denials() -> List<Text> {
  auxiliaries = "do does did is are was were has have had could should would must need might wo ca"
  others: List<Text> = ["cannot", "ain't", "will not", "must never", "will no longer"]
  auxiliaries.words().map(verb => "{verb}n't") + others
}

test "no request is heard as its opposite" {
  for denial in denials() {
    for line in wordings(:pape, "you {denial} wave", "Maam comes") { expect_refused(line) }
    for line in wordings(:pape, "wave", "you {denial} see Maam") { expect_refused(line) }
  }

  for nobody in ["nobody", "no one", "none of them", "neither Awa nor Fatou", "all except Awa"] {
    for line in wordings(:pape, "whistle", "{nobody} waves") { expect_refused(line) }
  }
}

test "a negative that's been agreed as a word can be used like any other" {
  word = each("no", "never", "nobody")
  game = listening_for([word])
  meant = asks(:pape, [:on_cue(:wave, :word(word))])
  line = "pape wave {each("", "when", "when I shout", "when you hear the word")} {word}"
  expect (line, read_line(line, game)) == (line, meant)
  expect read_line("Pape, {word} wave when Maam comes", game) fails :negative(_)
}
