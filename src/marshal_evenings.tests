// Plays the marshal's evenings by typing, and reads what's printed.
import ./session { Session }

fn after(number: Int, lines: [Text]) -> Session {
  var sitting = Session.new(number)
  for line in lines { _ = sitting.respond(line) }
  sitting
}

const on_duty =
  "The promoter's marshal is on duty, and he'll follow you. If he overhears a promise to clear "
    + "Maam's way, he'll watch for its cue and radio ahead. MARSHAL tells you what he can hear."

test "he comes on duty on evening 10, and follows me" {
  var sitting = Session.new(9)
  expect not sitting.opening().join("\n").contains("marshal")
  opening = sitting.respond("next")
  expect opening[2] == on_duty
  expect opening[4] == "You're in the street, with Maam. The marshal is in the yard."
  expect sitting.respond("go drums")[1].ends_with("and Mbaye. The marshal is in the tunnel.")
  expect sitting.respond("go stands")[1].ends_with("with Fatou. The marshal is in the yard.")
  for _ in 0..2 {
    expect sitting.respond("wait")[1].ends_with("The marshal is in the stands.")
  }

  expect sitting.respond("look")[0].ends_with("lookout in the arena. The marshal is in the stands.")
}

test "only a turn moves him, and undo takes back his step" {
  var sitting = after(10, ["go drums", "map", "hint", "xyzzy", "fatou whistle", "go ".repeat(15)])
  expect sitting.respond("look")[0].ends_with("The marshal is in the tunnel.")
  expect sitting.respond("undo")[0]
    == "You take that back. You're in the street, with Maam. The marshal is in the yard."
}
