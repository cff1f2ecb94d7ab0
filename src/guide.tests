import ./helpers { first_evening }

fn has_row(paragraphs: [Text], row: Str) -> Bool {
  paragraphs.join("\n").lines().any(line => line.words().list().join(" ") == row)
}

expect obstacles(first_evening).ends_with(
  "the steward at the gate, the rival's entourage in the tunnel and the crowd at ringside."
)

expect has_row(map(first_evening), "gate street, yard street, yard, stands")
expect has_row(map(first_evening), "drums no other place stands, ringside")
expect has_row(who(first_evening), "Fatou coffee seller distract the steward gate yard")

expect about(first_evening, :helper(:fatou))[1]
  == "Fatou is at the gate now, in the stands from turn 3 and in the yard from turn 8."

test "a post shows in place of the errands" {
  var game = copy first_evening
  _ = game.play(:ask(:pape, [:post(:gate)]))
  expect has_row(who(game), "Pape water boy whistle gate gate")
  expect about(game, :helper(:pape))[1] == "Pape is at the gate for the rest of the evening."
}
