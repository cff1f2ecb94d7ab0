// A line is done as a whole or refused as a whole, whichever side its cue is on.
import ./helpers { expect_heard, listening_for, read_line, reading }
import ./phrases

test "after my walk, the \"her\" that I ask is the helper, and no cue" {
  asking = "{each("go to Awa and", "find my cousin, then")} {each("ask", "tell")} her to"
  expect_heard("{asking} wave", :awa, [:now(:wave)])
  expect_heard("{asking} forget it", :awa, [:forget])
  expect_heard("{asking} wave when she sees her", :awa, [:on_cue(:wave, :maam_coming)])
  expect read_line("{asking} wave", listening_for(["her"])) == :act(:ask(:awa, [:now(:wave)]))
}

test "any deed that I ask of \"her\" is heard as if I'd said her name" {
  for (who, deed_text, _) in phrases.deeds.filter(row => row.0.they == "she") {
    expect reading("go to {who.title} and ask her to {deed_text}")
      == reading("ask {who.title} to {deed_text}")
  }
}
