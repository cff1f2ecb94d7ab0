// A second act after my own walk or wait is refused, and neither is done.
import ./helpers { expect_free_refusal, expect_heard, expect_refused, listening_for, read_line }
import ./phrases
import ./session { Session }

const one_thing = "There's time for only one thing in a turn."

const walks: List<Text> = [
  "go to Awa, stand beside her",
  "go to the gate",
  "I run to the stands",
  "wait at the gate",
  "find Awa",
]

const waits: List<Text> = [
  "wait",
  "I wait",
  "stay here",
  "wait a moment",
  "wait until the gate is clear",
]

test "no shout is dropped after any walk or wait" {
  shout = each("shout lion", "yell go", "I call out tiger", "say gate", "cry lion when Maam comes")
  for first in walks + waits + ["gate"] {
    for joint in ["", ",", ".", " and", " then", ", and then", " to"] {
      expect_refused("{first}{joint} {shout}", one_thing)
    }

    expect_refused("{first} and {shout}, then ask Awa to wave", one_thing)
  }
}

test "my shout is refused with a cue on either side, and as an agreed word alone" {
  first = each("go to the gate", "wait")
  expect_refused("when Maam comes, {first} and shout lion", one_thing)
  expect_refused("{first} and when {each("Maam comes", "I see Maam")} shout lion", one_thing)
  expect_refused("{first}{each(".", " then")} Lion!", one_thing, listening_for(["lion"]))
}

test "any request is refused after my wait, and is just itself after my walk" {
  set_time_limit(120s)
  for (cue_text, cue) in phrases.cues {
    asked: List<Text> = [
      "ask Awa to go to the stands and shout go when {cue_text}",
      "when {cue_text}, tell Awa to go to the stands and shout go",
    ]
    for request in asked {
      for wait in waits { expect_refused("{wait}, and {request}", one_thing) }
      for walk in walks {
        expect_heard("{walk}, and {request}", :awa, [:post(:stands), :on_cue(:shout("go"), cue)])
      }
    }

    for request in ["ask Awa to wave", "Awa, wave"] {
      expect_refused("wait, then {request} when {cue_text}", one_thing)
      expect_refused("when {cue_text}, wait, then {request}", one_thing)
    }
  }
}

test "a shout that I'm only waiting for is no second act" {
  awaited = each("for Awa to shout", "for the drum call", "until they shout lion", "for lion")
  expect read_line("wait {awaited}", listening_for(["lion"])) == :act(:wait)
}

test "a second act after my walk or wait costs nothing, and neither is done" {
  var sitting = Session.new(8)
  for line in [
    "go to the gate and shout lion",
    "wait and shout lion",
    "wait then ask Awa to wave",
  ] {
    expect_free_refusal(sitting, line, "There's time for only one thing in a turn.")
  }

  expect sitting.respond("go to Fatou and ask her to distract the steward when I shout lion")[0]
    .ends_with("Fatou will distract the steward when she hears the word LION.")
}
