// A cue about Maam's progress has to say where she'll be seen.
import ./cast { Cue, Obstacle }
import ./helpers { expect_free_refusal, expect_heard, expect_refused }
import ./phrases { wordings }
import ./session { Session }

const name_the_place = "Name the place where Maam will be seen"

// Each of these follows Maam's name, and leaves out where she'll be.
fn placeless_doings() -> List<Text> {
  meetings = ["reaches", "is at", "is past", "gets clear of", "walks past", "leaves"]
  partings = ["leaves", "has left", "is past", "gets past", "comes out of"]
  Obstacle.all.flat_map(obstacle => meetings.map(verb => "{verb} {obstacle.title}"))
    + ["street", "gate", "main gate", "yard", "tunnel"].flat_map(
      place => partings.map(verb => "{verb} the {place}")
    )
}

test "nobody watches for Maam at an obstacle, or at a place that she's leaving" {
  set_time_limit(120s)
  name = each("Maam", "my grandmother", "she", "Awa")
  for doing in placeless_doings() {
    lines = wordings(:pape, "wave", "{name} {doing}")
      + wordings(:pape, "whistle, wave", "{name} {doing}")
      + ["pape once {name} {doing} wave", "pape whistle when lion and wave when {name} {doing}"]
    for line in lines { expect_refused(line, name_the_place) }
  }
}

test "nor does anyone if she's said to be seen there" {
  doing = each("pass the steward", "get past the steward", "leave the yard", "come out of the yard")
  cue_text = "you see {each("Maam", "her")} {doing}"
  for line in wordings(:pape, "wave", cue_text) { expect_refused(line, name_the_place) }
}

test "nor does anyone if that cue has no \"when\"" {
  start = each("as Maam", "the moment Maam", "on Maam")
  for doing in placeless_doings() {
    expect_refused("Pape, whistle and wave {start} {doing}", name_the_place)
    expect_refused("Pape, {start} {doing}, whistle and wave", name_the_place)
  }
}

test "such a cue isn't passed over because the request has another" {
  for line in wordings(:pape, "whistle and wave on Maam leaving the yard", "I shout lion") {
    expect_refused(line, name_the_place)
  }

  expect_refused("pape when lion whistle and wave maam leaves yard", name_the_place)
}

test "a cue that says where Maam will be, or is about a way that opens, keeps its meaning" {
  (cue_text, cue) = each(
    ("Maam is through the gate", Cue.maam_at(:gate)),
    ("Maam walks past the gate", Cue.maam_at(:gate)),
    ("Maam is past the steward at the gate", Cue.maam_at(:gate)),
    ("Maam reaches the entourage in the tunnel", Cue.maam_at(:tunnel)),
    ("Maam comes out of the yard into the tunnel", Cue.maam_at(:tunnel)),
    ("Maam leaves for the yard", Cue.maam_at(:yard)),
    ("Maam leaves", Cue.maam_coming),
    ("the steward leaves the gate", Cue.clear(:steward)),
    ("she distracts the steward", Cue.clear(:steward)),
    ("she sees the crowd part", Cue.clear(:crowd)),
    ("Maam's way past the crowd is clear", Cue.clear(:crowd)),
  )
  for line in wordings(:pape, "wave", cue_text) { expect_heard(line, :pape, [:on_cue(:wave, cue)]) }
}

test "a cue that doesn't say where Maam will be seen costs nothing" {
  var sitting = Session.new(8)
  lines = [
    "Mbaye, drum when Maam reaches the crowd",
    "Yacine, when Maam is past the steward, sing",
    "Samba, distract the crew when Maam leaves the yard",
  ]
  for line in lines {
    expect_free_refusal(
      sitting,
      line,
      "Name the place where Maam will be seen, as in WHEN MAAM REACHES THE YARD.",
    )
  }

  expect sitting.respond("Yacine, sing when Maam is through the gate")[0]
    .ends_with("Yacine will sing the entourage aside when she sees Maam at the gate.")
  expect sitting.respond("Awa, wave when the steward makes way for Maam")[0]
    .ends_with("Awa will wave when she sees the gate clear.")
}
