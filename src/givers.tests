// Nobody agrees to wait for a signal that its giver can't give.
import ./cast { Helper, Obstacle }
import ./helpers {
  expect_free_refusal, expect_heard, expect_refused, free_refusal, listening_for, read_line,
  reading,
}
import ./phrases { lion, one_cue, wordings }
import ./session { Session }
import ./wording

table Signal | verb: Str | noun: Str | sense: Str | deed: Deed         | cue: Cue {
  wave       | "wave"    | "wave"    | "see"      | :wave              | :any_wave
  whistle    | "whistle" | "whistle" | "hear"     | :whistle           | :whistle
  song       | "sing"    | "song"    | "hear"     | :clear(:entourage) | :song
  drum       | "drum"    | "drum"    | "hear"     | :clear(:crowd)     | :drum
}

// Each way of asking Samba to shout on a signal, whose giver is called by these three forms.
fn lines_awaiting(signal: Signal, subject: Str, object: Str, owner: Str) -> List<Text> {
  cues: List<Text> = [
    "{subject} {signal.verb}s",
    "{subject} starts to {signal.verb}",
    "{owner} {signal.noun} starts",
    "you {signal.sense} {object} {signal.verb}",
    "you {signal.sense} {owner} {signal.noun}",
    "you {signal.sense} a {signal.noun} from {object}",
    "Pape {signal.sense}s {object} {signal.verb}",
  ]
  terse: List<Text> = [
    "samba shout go {object} {signal.verb}",
    "Samba, shout go on {owner} {signal.noun}",
    "Samba, on {owner} {signal.noun}, shout go",
    "Samba, after {owner} {signal.noun}, shout go",
    "on {owner} {signal.noun}, ask Samba to shout go",
    "Samba, as {subject} {signal.verb}s, shout go",
  ]
  terse + cues.flat_map(cue_text => wordings(:samba, "shout go", cue_text))
}

test "a helper's signal is refused just as asking them for it is, and otherwise agreed" {
  set_time_limit(120s)
  (signal, start) = (each(Signal.all), Session.new())
  for giver in Helper.all {
    name = giver.title
    answer = free_refusal(start, "{name}, {signal.verb}")
    expect (answer is none) == giver.can(signal.deed)
    cue = if signal == :wave { Cue.wave(giver) } else { signal.cue }
    for line in lines_awaiting(signal, name, name, "{name}'s") {
      // At the end of a cue that comes first, his own name only calls him.
      if giver == :samba and line.contains("from Uncle Samba,") { continue }
      expect (line, free_refusal(start, line)) == (line, answer)
      if answer is none { expect_heard(line, :samba, [:on_cue(:shout("go"), cue)]) }
    }
  }
}

test "my own signal gets the answer that \"when I wave\" gets" {
  for line in lines_awaiting(each(Signal.all), "I", "me", each("my", "my first")) {
    expect (line, reading(line)) == (line, reading("Pape, whistle when I wave"))
  }

  expect_refused("Pape, whistle when you see me wave", "Your arms", listening_for(["wave"]))
}

test "\"I wave\" after a deed is no second cue, though \"me wave\" is" {
  expect_heard("yacine when lion sing I wave", :yacine, [:on_cue(:clear(:entourage), lion)])
  expect_refused("yacine when lion sing me wave", one_cue)
}

test "a deed that can't be done is told of before a wave that can't come, but not before a song" {
  start = Session.new()
  expect free_refusal(start, "Awa, whistle when Mbaye waves")
    == "Awa can't whistle. That's a job for Pape."
  expect free_refusal(start, "Awa, whistle when Fatou sings")
    == "Fatou can't sing the entourage aside. That's a job for Yacine."
}

test "a signal of Maam's or an obstacle's is no cue" {
  set_time_limit(120s)
  signal = each(Signal.all)
  for name in Obstacle.all.map(obstacle => Text(obstacle.title)) + ["Maam", "my grandmother"] {
    for line in lines_awaiting(signal, name, name, "{name}'s") {
      expect_refused(line, "When, exactly?")
    }
  }
}

test "a signal is agreed if the game doesn't know its giver" {
  (signal, name) = (each(Signal.all), each("someone", "the referee", "my friend"))
  for line in wordings(:samba, "shout go", "{name} {signal.verb}s") {
    expect_heard(line, :samba, [:on_cue(:shout("go"), signal.cue)])
  }
}

test "whoever else is named beside a signal isn't its giver" {
  (cue_text, cue) = each(
    ("Pape waves to me", Cue.wave(:pape)),
    ("Pape gives me a wave", Cue.wave(:pape)),
    ("my cousin waves", Cue.wave(:awa)),
    ("I see Awa wave", Cue.wave(:awa)),
    ("I ask Pape to whistle", Cue.whistle),
    ("Maam hears the whistle", Cue.whistle),
    ("someone in the crowd whistles", Cue.whistle),
    ("Yacine sings to the entourage", Cue.song),
    ("you hear Maam's rhythm", Cue.drum),
  )
  expect_heard("Samba, shout go when {cue_text}", :samba, [:on_cue(:shout("go"), cue)])
  expect_heard("Samba, when {cue_text}, shout go", :samba, [:on_cue(:shout("go"), cue)])
  expect_heard("Samba, wave to Awa {each("on the song", "as the song starts")}", :samba, [
    :on_cue(:wave, :song),
  ])
}

test "a signal that can't come isn't passed over because the request has another cue" {
  own = each("on my whistle", "on Fatou's song", "on the crowd's drum", "fatou whistle")
  for line in wordings(:pape, each("wave {own}", "whistle and wave {own}"), "I shout lion") {
    expect_refused(line)
  }

  for line in wordings(:yacine, "sing {each("my", "Maam's")} song", "I shout lion") {
    expect_heard(line, :yacine, [:on_cue(:clear(:entourage), lion)])
  }
}

test "nothing that a wrestler does is someone else's signal" {
  wrestler = each("Saliou", "my brother", "Ngor", "the rival")
  for verb in ["waves", "whistles", "sings", "plays", "moves aside", "reaches the yard"] {
    for line in wordings(:pape, "wave", "{wrestler} {verb}") { expect_refused(line) }
  }
}

expect read_line("tell Pape to whistle when Ngor sings") fails :procession_cue

test "a signal that its giver can't give costs nothing" {
  var sitting = Session.new()
  for line in [
    "Pape, whistle when you see me wave",
    "Awa, when you hear me whistle, wave",
    "Mbaye, drum on my whistle",
  ] {
    expect_free_refusal(
      sitting,
      line,
      "Your arms are full of Saliou's bottles. Your voice is what you have.",
    )
  }

  expect_free_refusal(
    sitting,
    "Awa, wave when Fatou whistles",
    "Fatou can't whistle. That's a job for Pape.",
  )
  for line in [
    "Pape, when you hear the steward whistle, wave",
    "Pape, whistle when you see Maam wave",
  ] {
    expect_free_refusal(sitting, line, wording.puzzle(:no_cue))
  }

  expect sitting.respond("Mbaye, drum when Pape waves to me")[0]
    .ends_with("Mbaye will drum the crowd apart when he sees Pape wave.")
  expect sitting.respond("Awa, wave when someone whistles")[0]
    .ends_with("Awa will wave when she hears Pape's whistle.")
}
