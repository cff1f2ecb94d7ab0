// A reason, a "with" phrase or the scarf changes no promise.
import ./cast { Cue }
import ./helpers { after, asks, expect_heard, expect_refused, read_line, reading }
import ./phrases { lion, waves_now, wordings }
import ./session { Session }

test "the reason for a deed can follow its cue" {
  expect read_line("Pape, wave when you see Maam so Mbaye can drum")
    == asks(:pape, [:on_cue(:wave, :maam_coming)])
  expect read_line("ask Yacine to sing when she sees Maam to clear the tunnel")
    == asks(:yacine, [:on_cue(:clear(:entourage), :maam_coming)])
}

expect read_line("when I shout lion, Awa, wave so Pape can whistle")
  == asks(:awa, [:on_cue(:wave, lion)])

test "the reason for a deed is never its cue" {
  set_time_limit(120s)
  reason = each("so Mbaye can drum", "so that Yacine sings", "to signal Awa", "to clear the yard")
  for (cue_text, cue) in phrases.cues {
    // "When the song starts to signal Awa" could be all cue.
    if "{cue_text} {reason}".contains("starts to signal") {
      expect_refused("Pape, wave when {cue_text} {reason}")
    } else {
      expect_heard("Pape, wave when {cue_text} {reason}", :pape, [:on_cue(:wave, cue)])
    }

    expect_heard("Pape, when {cue_text}, wave {reason}", :pape, [:on_cue(:wave, cue)])
    expect_heard("Pape, when {cue_text}, whistle and wave {reason}", :pape, [
      :on_cue(:whistle, cue),
      :on_cue(:wave, cue),
    ])
  }
}

test "what someone starts to do is no reason" {
  start = each("starts", "begins", "is about", "is going", "goes")
  for line in wordings(:pape, "whistle", "Awa {start} to wave") {
    expect_heard(line, :pape, [:on_cue(:whistle, :wave(:awa))])
  }
}

// Between them, these have every kind of word that a request is read by.
const reasons: List<Text> = [
  "Mbaye will drum",
  "Awa can see you wave",
  "Maam is in the yard",
  "the crowd will part",
  "I will shout go",
  "Mbaye can't hear",
  "Yacine sings two beats later",
  "Mbaye and Yacine need it",
  "Yacine sings and the entourage will move",
  "Awa can then wave",
  "Mbaye drums and I will shout go",
  "Fatou is there and the gate is clear",
]

test "a reason changes no promise, wherever it's given" {
  set_time_limit(120s)
  start = each("because", "since", "so")
  (cue_text, cue) = each(
    ("the gate is clear", Cue.clear(:steward)),
    ("I shout lion", lion),
    ("you see Maam", Cue.maam_coming),
  )
  for reason in reasons.map(text => "{start} {text}") {
    var lines: List<Text> = [
      "{reason}, Pape, whistle and wave when {cue_text}",
      "Pape, {reason}, whistle and wave when {cue_text}",
    ]
    for comma in ["", ","] {
      lines += wordings(:pape, "whistle and wave", "{cue_text}{comma} {reason}")
        + wordings(:pape, "whistle and wave{comma} {reason}", cue_text)
        + wordings(:pape, "whistle{comma} {reason}, wave", cue_text)
    }

    for line in lines {
      expect_heard(line, :pape, [:on_cue(:whistle, cue), :on_cue(:wave, cue)])
    }
  }
}

test "a reason at the end changes the answer to no request" {
  set_time_limit(120s)
  start = each(" because", ", since", " so")
  asked: List<Text> = [
    "pape wave lion",
    "pape wave clear",
    "pape stands",
    "Awa, wait at the gate",
    "Awa, forget it",
    "Awa, repeat lion",
    "Awa, shout go",
    "when Maam comes, Pape wave",
    "go to Awa and ask her to wave",
    "Pape, wave when it rains",
  ]
  for request in asked + phrases.deeds.map(row => "{row.0.title}, {row.1}") {
    for reason in reasons {
      line = "{request}{start} {reason}"
      expect (line, reading(line)) == (line, reading(request))
    }
  }
}

test "a reason can have a \"when\" of its own, if its deed has a cue" {
  reason = "because Mbaye drums {each("when", "once", "after")} you wave"
  for (cue_text, cue) in phrases.cues {
    lines: List<Text> = [
      "Pape, wave when {cue_text}, {reason}",
      "Pape, when {cue_text}, wave {reason}",
      "Pape, wave, {reason}, when {cue_text}",
    ]
    for line in lines { expect_heard(line, :pape, [:on_cue(:wave, cue)]) }
  }
}

test "a \"so\" that begins no reason drops nothing" {
  line = each("Pape, be so kind as to wave when Maam comes", "Pape, when Maam comes, so wave")
  expect_heard(line, :pape, [:on_cue(:wave, :maam_coming)])
  expect_refused(each("Pape, so when lion, wave", "Pape, wave two or so beats after Maam comes"))
}

test "a word that could begin a reason needn't" {
  word = each("because", "since", "so")
  expect_heard("pape wave {word}", :pape, [:on_cue(:wave, :word(word))])
  expect_heard("pape shout {word} lion", :pape, [:on_cue(:shout(word), lion)])
  expect_heard("Pape {word} you are here wave when Yacine sings", :pape, [:on_cue(:wave, :song)])
  expect_heard("Awa, Maam needs you, so {each("", "you should")} bring her in", :awa, [
    :now(:bring),
  ])
}

test "a phrase that begins \"with\" changes no whole cue, on either side" {
  set_time_limit(120s)
  phrase = each(
    "with your scarf",
    "with your whistle",
    "with a song",
    "with Fatou at the gate",
    "with the crowd",
  )
  comma = each("", ",")
  for (cue_text, cue) in phrases.cues {
    for line in wordings(:pape, "wave", "{cue_text}{comma} {phrase}") {
      expect_heard(line, :pape, [:on_cue(:wave, cue)])
    }
  }
}

test "a cue that isn't whole yet goes on past its \"with\"" {
  (cue_text, cue) = each(
    ("Awa comes with Maam", Cue.maam_coming),
    ("Awa comes with Maam into the yard", Cue.maam_at(:yard)),
    ("Awa is with Maam at the gate", Cue.maam_at(:gate)),
    ("Maam, with Awa, reaches the tunnel", Cue.maam_at(:tunnel)),
    ("the tunnel with the entourage is clear", Cue.clear(:entourage)),
    ("Awa signals with her scarf", Cue.wave(:awa)),
  )
  for line in wordings(:pape, "wave", cue_text) { expect_heard(line, :pape, [:on_cue(:wave, cue)]) }
}

test "to wave a scarf is just to wave, in any request" {
  scarf = each(" your scarf", " with your scarf", ", with your scarf", " his red scarf")
  asked: List<Text> = [
    "Pape, wave",
    "ask Pape to wave",
    "pape wave lion",
    "pape wave song",
    "Pape, wave from the stands",
    "Pape, wave and whistle",
    "Pape, whistle when lion and wave",
    "Pape, when lion, whistle and wave now",
  ]
  for request in asked + wordings(:pape, "wave, whistle", "Maam comes") {
    line = request.replace("wave", "wave{scarf}")
    expect (line, reading(line)) == (line, reading(request))
    expect reading("{request} with your scarf") == reading(request)
  }
}

test "a plan wins with a reason after one of its cues" {
  lines: List<Text> = [
    "Pape, wave when the gate is clear, because Mbaye will drum",
    "fatou distract lion",
    "awa bring lion",
    "yacine sing clear",
    "mbaye drum wave",
    "wait",
    "wait",
    "wait",
    "go gate",
  ]
  told = after(1, lines).respond("lion").join("\n")
  expect told.contains("You have won evening 1.") and told.contains("Every link held.")
}

test "neither a reason nor the scarf replaces a cue" {
  var sitting = after(1, [
    "Awa, when I shout lion, wave, since Mbaye will drum",
    "Pape, wave when the gate is clear with your scarf",
    "Samba, wave when Maam comes, with your scarf",
    "Yacine, sing when Awa comes with Maam",
  ])
  expect sitting.respond("promises")[0].lines() == [
    "Awa will wave when she hears the word LION.",
    "Pape will wave when he sees the gate clear.",
    "Uncle Samba will wave when he sees Maam on her way.",
    "Yacine will sing the entourage aside when she sees Maam on her way.",
  ]
}

test "to wave a scarf is to wave, but a scarf can be another deed's cue" {
  var sitting = Session.new()
  expect sitting.respond("Pape, wave your scarf")[0].ends_with(waves_now)
  expect sitting.respond("Pape, whistle when I shout lion and wave with your scarf")[0]
    .ends_with("Pape will whistle when he hears the word LION. {waves_now}")
  expect sitting.respond("mbaye drum scarf")[0]
    .ends_with("Mbaye will drum the crowd apart when he sees someone wave.")
}
