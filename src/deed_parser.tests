// The words that name a single deed.
import ./helpers { asks, expect_heard, read_line }
import ./phrases { lion, wordings }

expect read_line("mbaye drum maam") == asks(:mbaye, [:on_cue(:clear(:crowd), :maam_coming)])
expect read_line("ask Mbaye to play Maam's rhythm") == asks(:mbaye, [:now(:clear(:crowd))])
expect read_line("awa bring maam") == asks(:awa, [:now(:bring)])
expect read_line("uncle distract song") == asks(:samba, [:on_cue(:clear(:crew), :song)])
expect read_line("ask Fatou to distract the crowd") == asks(:fatou, [:now(:clear(:crowd))])

expect read_line("ask Awa to shout go when I shout lion")
  == asks(:awa, [:on_cue(:shout("go"), lion)])

expect read_line("awa shout go lion") == asks(:awa, [:on_cue(:shout("go"), lion)])

expect read_line("awa repeat lion") == asks(:awa, [:on_cue(:shout("lion"), lion)])

test "a deed's own words end where its cue begins" {
  expect read_line("fatou serve maam gate")
    == asks(:fatou, [:on_cue(:clear(:steward), :maam_at(:gate))])
  expect read_line("ask Fatou to clear the gate") == asks(:fatou, [:now(:clear(:steward))])
  expect read_line("samba interview entourage")
    == asks(:samba, [:on_cue(:clear(:crew), :clear(:entourage))])
}

test "a vague verb takes its meaning from its object" {
  text = each("keep the steward busy", "give the steward a coffee", "bring coffee to the steward")
  expect read_line("ask Fatou to {text} when I shout lion from the gate")
    == asks(:fatou, [:on_cue(:clear(:steward), lion)])
  expect read_line("tell Awa to {each("walk", "help", "get")} Maam in when lion")
    == asks(:awa, [:on_cue(:bring, lion)])
}

test "a deed that begins with words the game doesn't know is the same on either side" {
  set_time_limit(120s)
  (who, deed_text, deed) = each(
    (Helper.fatou, "flirt with the steward", Deed.clear(:steward)),
    (Helper.awa, "accompany Maam", Deed.bring),
    (Helper.samba, "entertain the television crew", Deed.clear(:crew)),
    (Helper.mbaye, "hit the drum", Deed.clear(:crowd)),
    (Helper.yacine, "please start to sing", Deed.clear(:entourage)),
    (Helper.pape, "blow a whistle", Deed.whistle),
    (Helper.pape, "immediately wave", Deed.wave),
    (Helper.pape, "I'd like you to wave", Deed.wave),
    (Helper.pape, "remember to shout go", Deed.shout("go")),
  )
  for (cue_text, cue) in phrases.cues {
    promised = Favor.on_cue(deed, cue)
    for line in wordings(who, deed_text, cue_text) { expect_heard(line, who, [promised]) }
    for line in wordings(who, "{deed_text} and wave", cue_text) {
      expect_heard(line, who, [promised, :on_cue(:wave, cue)])
    }
  }
}
