// A line is done as a whole or refused as a whole, whichever side its cue is on.
import ./any_request { wordings }
import ./game { Favor, Game }
import ./evening
import ./parser
import ./requests { expect_heard }
import ./sentence { Sentence }
import ./wording

const opening = Game.new(evening.first())

// `answer` is how the refusal begins.
fn expect_answer(line: Str, answer: Str, game: Game = opening) {
  reply = ("{parser.parse(Sentence.of(line), game)}") catch puzzle { wording.puzzle(puzzle) }
  expect (line, if reply.starts_with(answer) { answer } else { reply[..] }) == (line, answer)
}

const no_delay = "People act on the beat after their cue."

test "any count of beats is refused, wherever the request has it" {
  count = each(
    "a beat",
    "one beat",
    "two beats",
    "twelve beats",
    "2 beats",
    "100000000000000000000 beats",
    "a few beats",
    "a couple of beats",
    "three more beats",
    "a beat or two",
  )
  lines: List<Text> = [
    "Pape, wave {count} after Maam comes",
    "Pape, {count} after Maam comes, wave",
    "{count} after Maam comes, Pape, wave",
    "{count} after Maam comes, ask Pape to wave",
    "go to Pape, and {count} after Maam comes, tell him to wave",
    "pape wave maam {count} later",
    "Pape, wait {count}",
  ]
  for line in lines { expect_answer(line, no_delay) }
  delayed: List<Text> = [
    "wave {count} later",
    "whistle, and {count} later, wave",
    "wait {count} and wave",
    "wait for {count}, then wave",
    "whistle, wait here {count}, wave",
    "wait in the stands for {count} and wave",
  ]
  for deeds in delayed {
    for line in wordings(:pape, deeds, "Maam comes") { expect_answer(line, no_delay) }
  }
}

test "a wait by itself is refused with any cue" {
  set_time_limit(120s)
  deeds = each(
    "wait",
    "wait, then wave",
    "wait, wave",
    "please just wait and wave",
    "whistle, wait, then wave",
    "wave and wait",
  )
  for (cue_text, _) in requests.cues {
    for line in wordings(:pape, deeds, cue_text) { expect_answer(line, no_delay) }
  }
}

test "a wait by itself is refused with a cue that has no \"when\"" {
  cue_text = each("maam", "on lion", "on the song", "as Maam comes", "gate clear")
  deeds = each("wait and wave", "wait, then wave", "wait then wave")
  expect_answer("Pape, {deeds} {cue_text}", no_delay)
  expect_answer("Pape, {cue_text}, {deeds}", no_delay)
}

test "a wait that says where, or has no cue, is still a post" {
  (wait, post) = each(("wait here", Favor.stay), ("wait in the stands", Favor.post(:stands)))
  for (cue_text, cue) in requests.cues {
    for line in wordings(:pape, "{wait} and wave", cue_text) {
      expect_heard(line, :pape, [post, :on_cue(:wave, cue)])
    }
  }

  expect_heard(each("tell Awa to wait", "Awa, outside, wait"), :awa, [:stay])
  expect_heard("Pape, wait and wave", :pape, [:stay, :now(:wave)])
}

test "a beat that isn't counted is no delay" {
  drum = each("beat the drum", "beat", "play the beat", "drum on the beat")
  expect_heard("Mbaye, {drum} after Pape waves", :mbaye, [:on_cue(:clear(:crowd), :wave(:pape))])
  for line in wordings(:mbaye, "play a beat", "I shout later") {
    expect_heard(line, :mbaye, [:on_cue(:clear(:crowd), :word("later"))])
  }
}
