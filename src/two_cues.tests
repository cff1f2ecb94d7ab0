// A deed has one cue, and no part of a second one is taken for a deed.
import ./game { Favor }
import ./helpers { expect_heard, expect_refused, read_line, reading }
import ./phrases { lion, one_cue }
import ./session { Session }

test "one deed can't have two cues" {
  text = each(
    "the gate or the yard is clear",
    "the gate and the yard are clear",
    "Maam is in the yard and the gate is clear",
  )
  expect read_line("ask Yacine to sing when {text}") fails :two_cues
}

test "two cues for one deed are refused, however they're joined" {
  set_time_limit(120s)
  known = each("the gate is open", "I shout tiger")
  joiner = each("and", "and then", "or", "and when", "and also")
  for (other, _) in phrases.cues {
    for both in ["{known} {joiner} {other}", "{other} {joiner} {known}"] {
      expect_refused("ask Pape to wave when {both}")
      expect_refused("Fatou, distract the steward when {both} and wave when Maam comes")
      expect_refused("Yacine, when {both}, sing")
      expect_refused("when {both}, ask Mbaye to drum")
    }
  }
}

test "the verb of a second cue is no deed" {
  set_time_limit(120s)
  first = each("I shout tiger from the gate", "Maam is in the tunnel")
  joiner = each("or", "but", "while", "after", "or if")
  for (second, _) in phrases.cues {
    // This one has no verb, and after a whole cue, a lone word is passed over.
    if second == "lion" { continue }
    expect_refused("Yacine, when {first} {joiner} {second}")
    expect_refused("Yacine, when {first} {joiner} {second}, wave")
    expect_refused("Yacine, wave when {first} {joiner} {second}")
  }
}

expect reading("Pape, when you see Maam walk in while I shout lion, wave") is :refused(_)

test "half of a second cue is no deed either" {
  expect_refused(
    each(
      "Pape, wave when Maam is at the gate and the yard",
      "Pape, wave when Maam is in the yard and the stands",
      "Pape, wave when you hear the song and the whistle",
      "Pape, wave when you hear the song and whistle",
      "Pape, wave when you hear the song and Pape's whistle",
      "Pape, whistle when Awa waves and shouts go",
      "Pape, whistle when you see Awa wave and shout go",
      "Pape, wave when the gate is clear after Maam comes",
      "Yacine, sing when the gate is open and clear",
      "Yacine, sing when Maam comes and the crowd starts to part",
      "Fatou, wave when Maam comes and the steward has his coffee and shout go when lion",
      "Pape, wave when the gate is clear while Maam is in the yard",
      "yacine sing gate and yard clear",
    )
  )
}

test "any deed can follow a cue and an \"and\"" {
  set_time_limit(120s)
  cue_text = each("I shout lion", "lion")
  link = each("and", "then", "and please", "and you should", "and I want you to")
  for (who, deed_text, deed) in phrases.deeds {
    expect_heard("{who.title}, wave when {cue_text} {link} {deed_text} when Maam comes", who, [
      :on_cue(:wave, lion),
      :on_cue(deed, :maam_coming),
    ])
  }
}

test "a deed or a post with no cue can follow a promise" {
  wave = Favor.on_cue(:wave, :song)
  cases: List<(Text, Favor)> = [
    ("and shout go", :now(:shout("go"))),
    ("then whistle", :now(:whistle)),
    ("and stands", :post(:stands)),
    ("and go to the yard", :post(:yard)),
    ("and stay", :stay),
  ]
  for (text, favor) in cases {
    expect_heard("Pape, wave when you hear the song {text}", :pape, [wave, favor])
  }
}

test "\"or\" needn't mean a second cue" {
  cue_text = each("Awa or Pape shouts lion", "I shout lion from the gate or the yard")
  expect_heard("Yacine, wave when {cue_text}", :yacine, [:on_cue(:wave, lion)])
  expect_heard("Yacine when {cue_text}{each(",", "", " please")} wave", :yacine, [
    :on_cue(:wave, lion),
  ])
}

test "two cues, or a cue with no deed, cost nothing" {
  var sitting = Session.new()
  expect sitting.respond("ask Yacine to sing when the gate and the yard are clear")[0] == one_cue
  expect sitting.respond("Yacine, when the gate is clear")[0]
    == "Yacine doesn't follow. TALK TO YACINE to hear what she can do."
  expect sitting.game == Session.new().game
}
