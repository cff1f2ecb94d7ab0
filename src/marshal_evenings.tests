// Plays the marshal's evenings by typing, and reads what's printed.
import ./session { Session }

fn after(number: Int, lines: [Text]) -> Session {
  var sitting = Session.new(number)
  for line in lines { _ = sitting.respond(line) }
  sitting
}

const on_duty =
  "The promoter's marshal is on duty, and he'll follow you. If he overhears a promise to clear "
    + "Maam's way, he'll watch for its cue and radio ahead. MARSHAL tells you what he can hear."

test "he comes on duty on evening 10, and follows me" {
  var sitting = Session.new(9)
  expect not sitting.opening().join("\n").contains("marshal")
  opening = sitting.respond("next")
  expect opening[2] == on_duty
  expect opening[4] == "You're in the street, with Maam. The marshal is in the yard."
  expect sitting.respond("go drums")[1].ends_with("and Mbaye. The marshal is in the tunnel.")
  expect sitting.respond("go stands")[1].ends_with("with Fatou. The marshal is in the yard.")
  for _ in 0..2 {
    expect sitting.respond("wait")[1].ends_with("The marshal is in the stands.")
  }

  expect sitting.respond("look")[0].ends_with("lookout in the arena. The marshal is in the stands.")
}

test "only a turn moves him, and undo takes back his step" {
  var sitting = after(10, ["go drums", "map", "hint", "xyzzy", "fatou whistle", "go ".repeat(15)])
  expect sitting.respond("look")[0].ends_with("The marshal is in the tunnel.")
  expect sitting.respond("undo")[0]
    == "You take that back. You're in the street, with Maam. The marshal is in the yard."
}

test "asking after him is free, and says what he can hear" {
  line = each("marshal", "talk to the marshal", "Look at the marshal.", "talk marshal")
  var sitting = Session.new(10)
  before = copy sitting
  expect sitting.respond(line)[..2] == [
    "The marshal is in the yard. He can hear what's said at the gate, in the yard, in the stands and in the tunnel.",
    "He has overheard nothing.",
  ]
  expect sitting == before
  expect Session.new().respond(line)[0] == "The marshal is off duty tonight."
}

test "any other line that names him is refused for free" {
  (number, answer) = each(
    (9, "The marshal is off duty tonight."),
    (10, "The marshal is no part of your plan. Lead him away, or pick a cue he'll miss."),
  )
  lines = [
    "Samba, distract the marshal when I shout lion",
    "pape whistle marshal",
    "when the marshal's gone, ask Awa to wave",
    "shout marshal",
    "go to the marshal",
    "wait for the marshal",
    "ask Awa about the marshal",
    "look at the marshal and shout lion",
  ]
  var sitting = Session.new(number)
  before = copy sitting
  for line in lines {
    expect (line, sitting.respond(line)[0][..]) == (line, answer)
  }

  expect sitting == before
}

const overhears = "The marshal overhears, and writes it down."

fn notebook(edit sitting: Session) -> Text { sitting.respond("marshal")[1] }

test "under the loudspeakers he overhears only what's said beside him, and doesn't forget it" {
  var sitting = Session.new(11)
  expect not sitting.respond("Fatou, distract the steward when I shout lion").has(overhears)
  expect sitting.respond("marshal")[0]
    == "The marshal is at the gate. He can hear what's said at the gate."
  expect sitting.respond("Samba, distract the crew when Pape whistles")[1] == overhears
  expect not sitting.respond("Samba, forget it").has(overhears)
  expect notebook(edit sitting)
    == "He has overheard:\nUncle Samba will draw off the television crew when he hears Pape's whistle."
  for _ in 0..2 { _ = sitting.respond("undo") }
  expect notebook(edit sitting) == "He has overheard nothing."
}

test "he notes each promise to clear a way once, and I'm told every time" {
  var sitting = Session.new(19)
  expect sitting.respond("Yacine, wave and sing when lion")[1] == overhears
  twice = sitting.respond("Yacine, sing when tiger and sing when lion")
  expect twice.count(paragraph => paragraph == overhears) == 1
  expect sitting.respond("yacine sing lion")[1] == overhears
  for line in ["yacine sing", "awa bring lion", "awa stay"] {
    expect not sitting.respond(line).has(overhears)
  }

  expect sitting.game.turn == 7
  expect notebook(edit sitting).lines() == [
    "He has overheard:",
    "Yacine will sing the entourage aside when she hears the word LION.",
    "Yacine will sing the entourage aside when she hears the word TIGER.",
  ]
}

test "again and next start him afresh" {
  var sitting = after(19, ["yacine sing lion", each("again", "next")])
  expect sitting.respond("marshal")[0].starts_with("The marshal is in the yard.")
  expect notebook(edit sitting) == "He has overheard nothing."
}
