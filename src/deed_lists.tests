// A comma between two deeds is heard as "and".
import ./cast { Cue, Deed }
import ./game { Favor }
import ./helpers { after, asks, expect_heard, expect_refused, listening_for, read_line, reading }
import ./phrases { lion, wordings }
import ./session { Session }

test "a list of deeds with commas shares a cue, whichever comes first" {
  set_time_limit(120s)
  list = each(
    "whistle, wave and shout go",
    "whistle, wave, and shout go",
    "whistle, wave, shout go",
    "whistle; please wave, then shout go",
  )
  for (cue_text, cue) in phrases.cues {
    promised: List<Favor> = [
      :on_cue(:whistle, cue),
      :on_cue(:wave, cue),
      :on_cue(:shout("go"), cue),
    ]
    expect_heard("ask Pape to {list} when {cue_text}", :pape, promised)
    expect_heard("Pape, {list}, when {cue_text}", :pape, promised)
    expect_heard("Pape, when {cue_text}, {list}", :pape, promised)
    expect_heard("when {cue_text}, ask Pape to {list}", :pape, promised)
  }
}

test "any two deeds can have a comma between them" {
  set_time_limit(120s)
  for (who, first_text, first) in phrases.deeds {
    for (other, second_text, second) in phrases.deeds {
      if other != who and second != :wave { continue }
      both = "{first_text}, {second_text}"
      promised: List<Favor> = [:on_cue(first, lion), :on_cue(second, lion)]
      expect_heard("{who.title}, {both} when I shout lion", who, promised)
      expect_heard("{who.title}, when I shout lion, {both}", who, promised)
      expect_heard("{who.title} when I shout lion {both}", who, promised)
      expect_heard("when I shout lion, {both}, {who.title}", who, promised)
    }
  }
}

test "a list can have a terse cue, or a cue for each deed" {
  line = each("Pape, maam, whistle, wave", "pape maam whistle, wave", "Pape, whistle, wave, maam")
  expect_heard(line, :pape, [:on_cue(:whistle, :maam_coming), :on_cue(:wave, :maam_coming)])
  expect_heard("Pape, whistle when Maam comes, wave when lion", :pape, [
    :on_cue(:whistle, :maam_coming),
    :on_cue(:wave, lion),
  ])
}

test "a comma that isn't between two deeds changes nothing" {
  expect_heard("Mbaye, drum, wave", :mbaye, [:on_cue(:clear(:crowd), :any_wave)])
  expect_heard("Pape, wave when I shout, 'Go!'", :pape, [:on_cue(:wave, :word("go"))])
  expect_heard("Pape, as you hear Yacine sing, wave", :pape, [:on_cue(:wave, :song)])
  expect_heard("Fatou, distract the steward, keep him talking, when I shout lion", :fatou, [
    :on_cue(:clear(:steward), lion),
  ])
  expect_refused("Yacine, I shout lion, sing")
}

expect reading("Pape, whistle, when Maam comes, wave") is :refused(_)

expect read_line("Pape, whistle when Maam comes. Wave when I shout lion.")
  == asks(:pape, [:on_cue(:whistle, :maam_coming), :on_cue(:wave, lion)])

expect read_line("Pape, whistle & wave when lion")
  == asks(:pape, [:on_cue(:whistle, lion), :on_cue(:wave, lion)])

expect read_line("Pape, whistle when Maam comes. Wave.")
  == asks(:pape, [:on_cue(:whistle, :maam_coming), :now(:wave)])

expect read_line(`Pape, shout "Go!" when lion, wave when Maam comes`)
  == asks(:pape, [:on_cue(:shout("go"), lion), :on_cue(:wave, :maam_coming)])

test "a deed in a list can have other words before its verb" {
  set_time_limit(120s)
  whistle_text = each("blow your whistle", "be sure to whistle")
  for (cue_text, cue) in phrases.cues {
    (whistle, shout) = (Favor.on_cue(:whistle, cue), Favor.on_cue(:shout("go"), cue))
    for line in wordings(:pape, "{whistle_text}, shout go", cue_text) {
      expect_heard(line, :pape, [whistle, shout])
    }

    for line in wordings(:pape, "shout go, {whistle_text}", cue_text) {
      expect_heard(line, :pape, [shout, whistle])
    }
  }
}

table Joint  | text: Str {
  comma      | ", "
  plain_and  | " and "
  comma_and  | ", and "
  comma_then | ", then "
  semicolon  | "; please "
  full_stop  | ". "
  exclaimed  | "! "
  asked      | "? "
  ampersand  | " & "
}

// These are the words that somebody may be listening for, which changes how a lone one is heard.
type Agreed = lion | go | wave | whistle | clear | gate | maam | sing | drum | her | scarf

type Later = List<(Joint, u8)> where it.size <= 3

fn deeds_of(who: Helper) -> List<(Text, Deed)> {
  anyones: List<(Text, Deed)> = [("wave", :wave), ("shout go", :shout("go"))]
  anyones + phrases.deeds.filter(row => row.0 == who).map(row => (row.1, row.2))
}

test "a generated list makes the same promises in every wording, and no others" (
  who: Helper,
  first: u8,
  later: Later,
  agreed: List<Agreed>,
) {
  set_time_limit(120s)
  game = listening_for(agreed.map(word => Text(word.name)))
  known = deeds_of(who)
  (first_text, first_deed) = known[Int(first) % known.size]
  var list = copy first_text, asked: List<Deed> = [first_deed]
  for (joint, pick) in later {
    (text, deed) = known[Int(pick) % known.size]
    list += joint.text + text
    asked.push(deed)
  }

  for (cue_text, known_cue) in phrases.cues {
    cue = if game.agreed_words().has(cue_text) { Cue.word(cue_text) } else { known_cue }
    meant = asks(who, asked.map(deed => Favor.on_cue(deed, cue)))
    for line in wordings(who, list, cue_text) {
      expect (line, read_line(line, game)) == (line, meant)
    }
  }
}

test "a list of deeds is promised in full, and its commas aren't counted as words" {
  line = each(
    "Pape, when I shout lion, whistle, wave and shout go",
    "ask Pape to whistle, wave and shout go when I shout lion",
  )
  expect Session.new(8)
    .respond(line)[0]
    .ends_with(
      "Pape will whistle when he hears the word LION. Pape will wave when he hears the word LION. "
        + "Pape will shout GO when he hears the word LION."
    )

  // The sixth turn has room for five words.
  expect after(1, [
    "wait",
    "wait",
    "wait",
    "wait",
    "wait",
    "pape, whistle, wave, when lion",
  ]).game.promises.size == 2
}
