// A request with a delay is refused, whichever side its cue is on.
import ./game { Favor }
import ./helpers { expect_free_refusal, expect_heard, expect_refused }
import ./phrases { wordings }
import ./session { Session }

const no_delay = "People act on the beat after their cue."

test "any count of beats is refused, wherever the request has it" {
  count = each(
    "a beat",
    "one beat",
    "two beats",
    "twelve beats",
    "2 beats",
    "100000000000000000000 beats",
    "a few beats",
    "a couple of beats",
    "three more beats",
    "two drum beats",
    "a beat or two",
  )
  lines: List<Text> = [
    "Pape, wave {count} after Maam comes",
    "Pape, {count} after Maam comes, wave",
    "{count} after Maam comes, Pape, wave",
    "{count} after Maam comes, ask Pape to wave",
    "go to Pape, and {count} after Maam comes, tell him to wave",
    "wait {count}, then ask Pape to wave when Maam comes",
    "when Maam comes, wait {count}, then ask Pape to wave",
    "pape wave maam {count} later",
    "Pape, wait {count}",
  ]
  for line in lines { expect_refused(line, no_delay) }
  delayed: List<Text> = [
    "wave {count} later",
    "whistle, and {count} later, wave",
    "wait {count} and wave",
    "wait for {count}, then wave",
    "whistle, wait here {count}, wave",
    "wait in the stands for {count} and wave",
  ]
  for deeds in delayed {
    for line in wordings(:pape, deeds, "Maam comes") { expect_refused(line, no_delay) }
  }
}

test "a wait by itself is refused with any cue" {
  set_time_limit(120s)
  deeds = each(
    "wait",
    "wait, then wave",
    "wait, wave",
    "please just wait and wave",
    "kindly wait, then wave",
    "wait wave",
    "whistle, wait, then wave",
    "wave and wait",
  )
  for (cue_text, _) in phrases.cues {
    for line in wordings(:pape, deeds, cue_text) { expect_refused(line, no_delay) }
  }
}

test "a wait by itself is refused with a cue that has no \"when\"" {
  cue_text = each("maam", "on lion", "on the song", "as Maam comes", "gate clear")
  deeds = each("wait and wave", "wait, then wave", "wait then wave")
  expect_refused("Pape, {deeds} {cue_text}", no_delay)
  expect_refused("Pape, {cue_text}, {deeds}", no_delay)
}

test "a wait that says where, or has no cue, is still a post" {
  (wait, post) = each(("wait here", Favor.stay), ("wait in the stands", Favor.post(:stands)))
  for (cue_text, cue) in phrases.cues {
    for line in wordings(:pape, "{wait} and wave", cue_text) {
      expect_heard(line, :pape, [post, :on_cue(:wave, cue)])
    }
  }

  expect_heard(each("tell Awa to wait", "Awa, outside, wait"), :awa, [:stay])
  expect_heard("{each("Awa,", "go to Awa and ask her to")} wait and wave", :awa, [
    :stay,
    :now(:wave),
  ])
}

test "a beat that isn't counted is no delay" {
  drum = each("beat the drum", "beat", "play the beat", "drum on the beat")
  expect_heard("Mbaye, {drum} after Pape waves", :mbaye, [:on_cue(:clear(:crowd), :wave(:pape))])
  for line in wordings(:mbaye, "play a beat", "I shout later") {
    expect_heard(line, :mbaye, [:on_cue(:clear(:crowd), :word("later"))])
  }
}

test "a delay costs nothing, and promises nothing" {
  var sitting = Session.new(8)
  lines = [
    "Mbaye, drum two beats after Pape waves",
    "Mbaye, when Pape waves, drum 2 beats later",
    "ask Yacine to wait a beat and sing when I shout lion",
    "Pape, when Maam comes, wait, then wave",
    "Pape, wait, then wave when Maam comes",
  ]
  for line in lines {
    expect_free_refusal(
      sitting,
      line,
      "People act on the beat after their cue. To have it later, name a later cue.",
    )
  }

  expect sitting.respond("Pape, wait here and wave when Maam comes")[0]
    .ends_with("Pape will wait here from now on. Pape will wave when he sees Maam on her way.")
  expect sitting.respond("Mbaye, beat the drum after Pape waves")[0]
    .ends_with("Mbaye will drum the crowd apart when he sees Pape wave.")
}
