// A cue can come before its deed, and none of its words is taken for one.
import ./cast { Deed }
import ./game { Favor }
import ./helpers { after, asks, expect_heard, expect_refused, read_line, reading }
import ./phrases { lion, wordings }

test "the cue can come between the name and the deed" {
  expect read_line("Fatou, when I shout lion, distract the steward")
    == asks(:fatou, [:on_cue(:clear(:steward), lion)])
  expect read_line("tell Mbaye that when Pape waves, play the drum")
    == asks(:mbaye, [:on_cue(:clear(:crowd), :wave(:pape))])
}

test "a cue that comes first can have a verb in it" {
  expect read_line("Yacine, when the gate is clear, sing")
    == asks(:yacine, [:on_cue(:clear(:entourage), :clear(:steward))])
  expect read_line("tell Yacine that once the gate is clear she should sing")
    == asks(:yacine, [:on_cue(:clear(:entourage), :clear(:steward))])
  expect read_line("Awa, when the gate is clear, bring Maam in")
    == asks(:awa, [:on_cue(:bring, :clear(:steward))])
  expect read_line("Samba, when the gate is clear, clear the crew")
    == asks(:samba, [:on_cue(:clear(:crew), :clear(:steward))])
  expect read_line("Mbaye, once the tunnel is clear, drum")
    == asks(:mbaye, [:on_cue(:clear(:crowd), :clear(:entourage))])
  expect read_line("Pape, when you see the crowd part, whistle")
    == asks(:pape, [:on_cue(:whistle, :clear(:crowd))])
}

expect read_line("Yacine, when the gate is {each("clear", "open")}") fails :no_deed(:yacine)

test "a deed after its cue can begin with a word that cues use" {
  expect read_line("Fatou, when I shout lion, clear the gate")
    == asks(:fatou, [:on_cue(:clear(:steward), lion)])
  expect read_line("Fatou, when Maam is at the gate, clear the gate")
    == asks(:fatou, [:on_cue(:clear(:steward), :maam_at(:gate))])
  expect read_line("samba when gate clear crew")
    == asks(:samba, [:on_cue(:clear(:crew), :clear(:steward))])
}

test "a deed after its cue needn't begin with a verb that the game knows" {
  expect read_line("Fatou, when I shout lion, flirt with the steward")
    == asks(:fatou, [:on_cue(:clear(:steward), lion)])
  expect read_line("Pape, when I shout lion, be sure to wave")
    == asks(:pape, [:on_cue(:wave, lion)])
  expect read_line("Pape, when Maam comes, do a wave then whistle")
    == asks(:pape, [:on_cue(:wave, :maam_coming), :on_cue(:whistle, :maam_coming)])
}

test "a cue can come first in any kind of sentence" {
  set_time_limit(120s)
  who = each(Helper.pape, :samba)
  name = who.title
  for (cue_text, cue) in phrases.cues {
    lines: List<Text> = [
      "{name}, once {cue_text}, please wave",
      "{name}, whenever {cue_text}, wave at once",
      "{name}, if {cue_text}, then wave",
      "{name}, when {cue_text}, I want you to wave",
      "{name}, when {cue_text}, wave if you can",
      "tell {name} that when {cue_text} he should wave",
      "ask {name}, when {cue_text}, to wave",
      "go to {name} and tell him that when {cue_text} he must wave",
      "when {cue_text}, please ask {name} to wave",
      "when {cue_text}, {name}, wave at Mbaye",
      "when {cue_text}, wave, {name}",
      "after {cue_text}, have {name} wave",
    ]
    for line in lines { expect_heard(line, who, [:on_cue(:wave, cue)]) }
  }
}

test "a cue by itself asks for nothing" {
  who = each(Helper.all)
  for (cue_text, _) in phrases.cues { expect_refused("{who.title}, when {cue_text}") }
}

test "a deed isn't mistaken for a cue when the real cue makes no sense" {
  cue_text = each("it rains", "Saliou kneels", "Yacine is ready", "I shout big lion")
  expect_refused("Pape, when {cue_text}, {each("wave", "wave, then whistle", "shout go")}")
}

test "words that could be the cue's or the deed's are refused" {
  expect_refused(
    each(
      "Pape, when you see Awa wave",
      "Pape, when you see Awa wave then whistle",
      "Pape, when you see Maam go to the gate to wave",
      "Awa, when you see Maam take her in then wave",
      "Pape, when you hear the drum call wave",
      "samba when gate clear",
    )
  )
}

test "a comma after a cue that comes first leaves no doubt whose the next verb is" {
  set_time_limit(120s)
  for (cue_text, cue) in phrases.cues {
    for (who, deed_text, deed) in phrases.deeds {
      promised: List<Favor> = [:on_cue(deed, cue), :on_cue(:shout("go"), cue)]
      expect_heard("{who.title}, when {cue_text}, {deed_text}, then shout go", who, promised)
    }
  }

  wave = Favor.on_cue(:wave, :maam_coming)
  expect_heard("Pape, when you see Awa, wave", :pape, [wave])
  expect_heard("Pape, when you see Maam, go to the gate to wave", :pape, [:post(:gate), wave])
}

test "a cue of one word ends where a deed with its own object begins" {
  distract = Deed.clear(:steward)
  expect_heard("fatou when yard clear the gate", :fatou, [:on_cue(distract, :maam_at(:yard))])
  expect_heard("fatou when crowd serve coffee", :fatou, [:on_cue(distract, :clear(:crowd))])
}

expect read_line("Pape, when you hear the drum call, please wave")
  == asks(:pape, [:on_cue(:wave, :drum)])

test "a verb just before a cue's comma is the cue's" {
  for line in wordings(:pape, "whistle", "you see her wave") {
    expect_heard(line, :pape, [:on_cue(:whistle, :any_wave)])
  }

  for line in wordings(:pape, "whistle", "you see Maam wave") {
    expect read_line(line) fails :cannot_give(:other, :wave)
  }
}

test "whatever someone is seen or heard to do is part of the cue, on either side" {
  set_time_limit(120s)
  sense = each("see", "hear")
  for subject in ["Maam", "her", "Awa", "Pape", "someone", "the steward", "the crowd", "the gate"] {
    for verb in ["wave", "whistle", "sing", "clear", "move away", "wait", "talk", "shout go"] {
      for deeds in ["wave", "whistle, wave", "shout go", "go to the stands and wave"] {
        lines = wordings(:pape, deeds, "you {sense} {subject} {verb}")
        first = reading(lines[0])
        for line in lines {
          if first is :refused(_) {
            expect_refused(line)
          } else {
            expect (line, reading(line)) == (line, first)
          }
        }
      }
    }
  }
}

expect reading("Pape, when you see Maam call, wave") is :refused(_)

expect read_line("Pape when you hear the drum call go")
  == asks(:pape, [:on_cue(:shout("go"), :drum)])

test "more of a cue after a comma is no deed" {
  more = each("walking past the steward", "with the crowd behind her", "near the steward")
  expect_refused("Fatou, when you see Maam, {more}")
  line = "Fatou, when you see Maam, {more}, wave"
  if more.starts_with("with") {
    expect_heard(line, :fatou, [:on_cue(:wave, :maam_coming)])
  } else {
    expect read_line(line) fails :no_place_for_maam
  }

  expect_refused("Fatou, when you see Maam at the gate, {more}")
  expect_heard("Fatou, when you see Maam at the gate, {more}, wave", :fatou, [
    :on_cue(:wave, :maam_at(:gate)),
  ])
}

test "unknown words after a cue's comma can still begin a deed" {
  expect_heard("Fatou, when Maam comes, {each("right past", "flirt with")} the steward", :fatou, [
    :on_cue(:clear(:steward), :maam_coming),
  ])
}

test "a cue needs no \"when\" to come first, if it needs none to come last" {
  (cue_text, cue) = each(
    ("on lion", lion),
    ("on the whistle", Cue.whistle),
    ("on Pape's wave", Cue.wave(:pape)),
    ("as Maam comes", Cue.maam_coming),
    ("while the gate is clear", Cue.clear(:steward)),
    ("the moment the gate is clear", Cue.clear(:steward)),
    ("gate clear", Cue.clear(:steward)),
    ("maam", Cue.maam_coming),
  )
  promised: List<Favor> = [:on_cue(:clear(:entourage), cue), :on_cue(:wave, cue)]
  expect_heard("Yacine, sing and wave {cue_text}", :yacine, promised)
  expect_heard("Yacine, {cue_text}, sing and wave", :yacine, promised)
}

test "words before a deed that may or may not be its cue are refused" {
  expect_refused(
    each(
      "Yacine, the gate is clear, sing",
      "Yacine, the gate is clear",
      "yacine lion sing",
      "pape gate wave",
      "Awa, on my signal, bring Maam",
    )
  )
}

test "words before a deed that are no cue are passed over" {
  expect_heard("Awa, {each("hurry,", "kindly", "try to", "Maam needs you,")} bring her in", :awa, [
    :now(:bring),
  ])
  expect_heard("Awa, outside, stay", :awa, [:stay])
  expect_heard("If you can, ask Awa to wave when I shout lion", :awa, [:on_cue(:wave, lion)])
}

expect read_line("On the song, ask Awa to wave") == asks(:awa, [:on_cue(:wave, :song)])

test "an evening is won with every cue said first" {
  lines: List<Text> = [
    "Fatou, when I shout lion, distract the steward",
    "Awa, when I shout lion, bring Maam",
    "tell Yacine that once the gate is clear she should sing",
    "Pape, when the gate is clear, wave",
    "Mbaye, when Pape waves, drum",
    "wait",
    "wait",
    "wait",
    "go gate",
  ]
  told = after(1, lines).respond("lion").join("\n")
  expect told.contains("You have won evening 1.") and told.contains("Every link held.")
}
