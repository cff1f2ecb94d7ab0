// Builds requests from phrases whose meanings are known, and checks that each is heard as it was
// meant. The cues are full of words that could also be deeds.
import ./cast { Helper }
import ./game { Act, Favor }
import ./helpers { asks, expect_heard, expect_meaning, expect_refused, read_line }
import ./phrases { lion }

expect read_line("pape wave clear and stands")
  == asks(:pape, [:on_cue(:wave, :clear(:steward)), :post(:stands)])

test "no part of a name that comes last is heard as part of a deed" {
  (name, who) = each(
    ("Uncle Samba", Helper.samba),
    ("water boy", Helper.pape),
    ("cousin Awa", Helper.awa),
    ("praise singer", Helper.yacine),
  )
  shout = Favor.on_cue(:shout("go"), lion)
  wave = Favor.on_cue(:wave, lion)
  expect_heard("when I shout lion, shout go and wave, {name}", who, [shout, wave])
  expect_heard("when I shout lion, wave and shout go, {name}", who, [wave, shout])
}

test "a place by itself is a post in a list, whichever side the cue is on" {
  set_time_limit(120s)
  comma = each(",", " and")
  for (cue_text, cue) in phrases.cues {
    (whistle, wave) = (Favor.on_cue(:whistle, cue), Favor.on_cue(:wave, cue))
    cases: List<(Text, Act?)> = [
      ("stands{comma} wave", Act.ask(:pape, [:post(:stands), wave])),
      ("whistle{comma} yard{comma} wave", Act.ask(:pape, [whistle, :post(:yard), wave])),
      ("whistle{comma} wave{comma} stands", none),
    ]
    for (favors, meant) in cases {
      expect_meaning("Pape, {favors} when {cue_text}", meant)
      expect_meaning("Pape, when {cue_text}, {favors}", meant)
      expect_meaning("when {cue_text}, Pape, {favors}", meant)
    }
  }
}

test "a place that may be the cue, or more of it, is no post" {
  expect_refused(each("Pape, gate, wave", "Pape, when Maam is at the gate, yard, wave"))
  expect_heard("Pape, wave when Maam, yard", :pape, [:on_cue(:wave, :maam_at(:yard))])
}
