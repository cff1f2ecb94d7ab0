// Slows the drums by typing, and reads what's printed.
import ./helpers { after }
import ./session { Session }
import ./wording

const granted = "Mbaye draws out the beat for you."
const spent = "Mbaye has already held back the sabars once tonight."

const usual_room = [16, 14, 12, 9, 7, 5, 4, 3, 2, 1]
const slowed_room = [18, 16, 14, 11, 9, 7, 5, 4, 3]

fn waits(count: Size) -> List<Text> { List.filled(count, Text("wait")) }

fn prompt(turn: Int, room: Size) -> Text {
  "[Turn {turn} of 10]  GIN {". ".repeat(room)}TAN  {room} word{if room == 1 { "" } else { "s" }}"
}

fn too_long(room: Int) -> Text {
  "The drums swallow it: that's {room + 1} words, with room for {room}. No time is lost."
}

test "a slowed turn has just the room that its prompt shows, and the next has its usual room" {
  turn = each(1..=9)
  room = slowed_room[turn - 1]
  var sitting = after(1, waits(turn - 1))
  expect sitting.respond("Slow!") == [granted, prompt(turn, room)]
  expect sitting.respond("wait ".repeat(room + 1)) == [too_long(room), prompt(turn, room)]
  expect sitting.respond("slow") == [spent, prompt(turn, room)]

  next = usual_room[turn]
  expect sitting.respond("wait ".repeat(room)).last() == prompt(turn + 1, next)
  expect sitting.respond("slow") == [spent, prompt(turn + 1, next)]
  expect sitting.respond("wait ".repeat(next + 1))[0] == too_long(next)
}

test "the last turn keeps its one word, and SLOW isn't shouted" {
  var sitting = after(1, waits(9))
  expect sitting.respond("slow")
    == ["Mbaye won't hold back the sabars while Saliou kneels. You have one word.", prompt(10, 1)]
  expect sitting == after(1, waits(9))
}

test "a request that was two words too long is heard" {
  (turn, line) = each(
    (
      1,
      "please ask the coffee seller to distract the steward at the gate when I shout the word lion",
    ),
    (6, "ask Mbaye to drum when Pape waves"),
  )
  expect after(1, waits(turn - 1) + [line]).game.promises.is_empty()
  expect after(1, waits(turn - 1) + [line, "slow", line]).game.promises.size == 1
}

test "an evening is won with a slowed request" {
  opening: List<Text> = ["fatou serve lion", "awa bring lion", "yacine sing clear", "slow"]
  lines = opening + ["ask Pape to wave when the gate is clear please", "mbaye drum wave"]
  expect after(1, lines + waits(3) + ["go gate", "lion"]).game.is_won()
}

test "once the evening is over it changes nothing, whether or not I had used it" {
  lines = [Text(each("slow", "look"))] + waits(10)
  var sitting = after(1, lines)
  expect sitting.respond("slow")[0] == "This evening is over."
  expect sitting == after(1, lines)
}

test "the room lasts through free commands and refusals, and the marshal stays put" {
  var sitting = after(11, ["slow"])
  for line in [
    "go stands",
    "dance",
    "Samba, distract the marshal when I shout lion",
    "promises",
    "",
  ] {
    expect sitting.respond(line).last() == prompt(1, 18)
  }

  expect sitting.respond("marshal")[0].starts_with("The marshal is in the yard.")
  request = "please ask Uncle Samba to distract the television crew when I shout the word lion"
  expect sitting.respond(request).last() == prompt(2, 14)
}

test "undo takes it back as a step of its own, and again and next start afresh" {
  var sitting = after(8, ["wait", "slow", "wait"])
  expect sitting.respond("undo").last() == prompt(2, 16)
  expect sitting.respond("undo")
    == ["You take that back. You're in the street, with Maam, Awa and Fatou.", prompt(2, 14)]
  _ = sitting.respond("wait")
  expect sitting.respond("slow") == [granted, prompt(3, 14)]
  expect sitting.respond("again").last() == prompt(1, 16)
  expect sitting.respond("slow") == [granted, prompt(1, 18)]
  expect sitting.respond("undo").last() == prompt(1, 16)
  expect sitting.respond("undo").last() == prompt(3, 14)
  expect sitting.respond("next").last() == prompt(1, 16)
  expect sitting.respond("slow") == [granted, prompt(1, 18)]
}

test "SLOW can't be a word to shout" {
  line = each(
    "shout slow",
    "fatou serve slow",
    "Pape, shout slow when I shout lion",
    "I shout slow",
    "pape shout slow",
    "awa repeat slow",
    "Pape, wave when I shout slow",
    "Pape, when I shout slow, wave",
    "when I shout slow, ask Pape to wave",
  )
  expect Session.new(8).respond(line)
    == ["You'll need SLOW as a command, so choose another word to shout.", prompt(1, 16)]
}

test "in a longer line it doesn't slow the drums" {
  var sitting = Session.new(8)
  for line in ["slow down", "I slow", "slow slow"] {
    expect sitting.respond(line) == [wording.puzzle(:unknown), prompt(1, 16)]
  }

  expect sitting.respond("Mbaye, drum slow when Pape waves")[0]
    .ends_with("Mbaye will drum the crowd apart when he sees Pape wave.")
  expect sitting.respond("slow")[0] == granted
}

test "in a request it's like any unknown word" {
  line = each(
    "Mbaye, slow drum",
    "Mbaye, slow the beat",
    "mbaye slow drum wave",
    "yacine slow sing clear",
    "Yacine, when I shout lion, sing slow",
    "when I shout lion, Awa, wave slow so Pape can whistle",
  )
  expect Session.new(8).respond(line) == Session.new(8).respond(line.replace("slow", "soft"))
}

test "help explains it on every evening, and the opening doesn't" {
  var sitting = Session.new(each(1, 10))
  expect not sitting.opening().join("\n").contains("SLOW")
  expect sitting.respond("help").join("\n").contains("SLOW has Mbaye draw out the beat")
}

test "the hint and the solution don't use it" {
  command = each("hint", "solution")
  expect after(10, ["fatou serve lion", "slow"]).respond(command).reversed()[1..]
    == after(10, ["fatou serve lion"]).respond(command).reversed()[1..]
}

type Step = slow | fill | overfill | look | undo | again

data Tempo { turn: Int = 1, room: Size = 16, is_spent: Bool = false }

test "any run of commands matches a plain model" (start: u8, steps: List<Step>) {
  var sitting = Session.new(), now = Tempo {}, past = List<Tempo>()
  for step in List.filled(Int(start % 10), Step.fill) + steps {
    line: Text = match step {
      :fill if now.turn == 10 => continue  // The ending has its own test.
      :fill => "wait ".repeat(now.room)
      :overfill => "wait ".repeat(now.room + 1)
      :slow | :look | :undo | :again => step.name
    }

    reply = sitting.respond(line)
    is_granted = step == :slow and not now.is_spent and now.turn < 10
    expect (reply[0] == granted) == is_granted
    expect (reply[0] == too_long(now.room)) == (step == :overfill)
    if is_granted or step is :fill | :again { past.push(now) }
    now = match step {
      :slow if is_granted => Tempo { ..now, room: slowed_room[now.turn - 1], is_spent: true }
      :fill => Tempo { ..now, turn: now.turn + 1, room: usual_room[now.turn] }
      :undo => past.pop() else now
      :again => Tempo {}
      :slow | :overfill | :look => now
    }

    expect reply.last() == prompt(now.turn, now.room)
  }
}
