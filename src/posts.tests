// When a place in a request is where the helper is to wait.
import ./arena { Place }
import ./cast { Cue, Deed }
import ./game { Act, Favor }
import ./helpers { asks, expect_heard, expect_meaning, expect_refused, read_line }
import ./phrases { lion }

test "a post and a promise in one breath" {
  text = each(
    "tell Pape to go to the stands and wave when he sees Maam",
    "tell Pape to run to the stands to wave when he sees Maam",
    "ask the water boy to wave from the stands when he sees Maam",
    "pape stands and wave maam",
  )
  expect read_line(text) == asks(:pape, [:post(:stands), :on_cue(:wave, :maam_coming)])
}

expect read_line("tell Awa to wait here") == asks(:awa, [:stay])

expect read_line("tell Pape to go from the tunnel to the stands") == asks(:pape, [:post(:stands)])

expect read_line("tell Pape to go to the gate when I shout lion") fails :post_on_cue

expect read_line("pape wave clear and stands")
  == asks(:pape, [:on_cue(:wave, :clear(:steward)), :post(:stands)])

test "a place by itself is a post in a list, whichever side the cue is on" {
  set_time_limit(120s)
  comma = each(",", " and")
  for (cue_text, cue) in phrases.cues {
    (whistle, wave) = (Favor.on_cue(:whistle, cue), Favor.on_cue(:wave, cue))
    cases: List<(Text, Act?)> = [
      ("stands{comma} wave", Act.ask(:pape, [:post(:stands), wave])),
      ("whistle{comma} yard{comma} wave", Act.ask(:pape, [whistle, :post(:yard), wave])),
      ("whistle{comma} wave{comma} stands", none),
    ]
    for (favors, meant) in cases {
      expect_meaning("Pape, {favors} when {cue_text}", meant)
      expect_meaning("Pape, when {cue_text}, {favors}", meant)
      expect_meaning("when {cue_text}, Pape, {favors}", meant)
    }
  }
}

test "a place that may be the cue, or more of it, is no post" {
  expect_refused(each("Pape, gate, wave", "Pape, when Maam is at the gate, yard, wave"))
  expect_heard("Pape, wave when Maam, yard", :pape, [:on_cue(:wave, :maam_at(:yard))])
}

expect read_line("pape wave as Maam is in the yard")
  == asks(:pape, [:on_cue(:wave, :maam_at(:yard))])

expect read_line("yacine wave maam in tunnel") == asks(:yacine, [:on_cue(:wave, :maam_at(:tunnel))])

test "the place in a cue is no post, even with no \"when\"" {
  (deed_text, deed) =
    each(("wave", Deed.wave), ("whistle", Deed.whistle), ("shout go", :shout("go")))
  for place in [Place.gate, :yard, :tunnel] {
    cues: List<(Text, Cue)> = [
      ("maam in {place.name}", :maam_at(place)),
      ("on Maam {place.at}", :maam_at(place)),
      ("as Maam is {place.at}", :maam_at(place)),
      ("as she is {place.at}", :maam_at(place)),
      ("the moment you see Grandmother {place.at}", :maam_at(place)),
      ("as I shout lion from {place.title}", lion),
    ]
    for (cue_text, cue) in cues {
      expect_heard("Pape, {deed_text} {cue_text}", :pape, [:on_cue(deed, cue)])
      expect_heard("Pape, {deed_text} from the stands {cue_text}", :pape, [
        :post(:stands),
        :on_cue(deed, cue),
      ])
    }
  }
}

test "a post can follow a terse cue" {
  expect_heard("pape wave maam {each("from", "in")} stands", :pape, [
    :post(:stands),
    :on_cue(:wave, :maam_coming),
  ])
}
