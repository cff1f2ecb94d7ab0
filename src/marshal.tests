// The lines on MAP's drawing.
const paths = [
  "street gate", "gate yard", "yard tunnel", "tunnel ringside", "ringside drums", "yard stands",
  "stands ringside",
]

fn beside(here: Place) -> List<Place> {
  Place.all.filter(there => {
    paths.any(path => path == "{here.name} {there.name}" or path == "{there.name} {here.name}")
  })
}

fn distance(from: Place, to: Place) -> Int {
  var reached: List<Place> = [from], steps = 0
  while not reached.has(to) {
    reached = reached.flat_map(place => beside(place))
    steps += 1
  }

  steps
}

test "he takes the shortest way, and in a tie avoids the stands and ringside" {
  (place, you) = (each(Place.all), each(Place.all))
  marshal = Marshal { place }.after_step(you)
  choices = beside(place) + [place]
  expect choices.min_by(next => (distance(next, you), next is :stands | :ringside)) == marshal.place
}
