// A stage and a winning plan, for the tests of chains and of their verdicts.
import ./arena { Place }
import ./beat { Stage }
import ./cast { Cue, Deed, Helper, Promise, Spots, Task }
import ./marshal { Marshal }

// Fatou and Awa are by the gate, Pape and Yacine are in the stands, and the entourage fills the
// yard.
pub fn sample_stage() -> Stage {
  var spots = Spots.all_at(:stands)
  spots.put(:fatou, :gate)
  spots.put(:awa, :street)
  spots.put(:mbaye, :drums)
  Stage { air: :clear, spots, entourage: :yard, crew: none }
}

pub fn watched_stage(place: Place, overheard: [Promise]) -> Stage {
  Stage { ..sample_stage(), marshal: Marshal { place, overheard } }
}

pub fn promise(who: Helper, deed: Deed, cue: Cue) -> Promise {
  Promise { task: Task { who, deed }, cue }
}

pub fn sample_plan() -> List<Promise> {
  [
    promise(:fatou, :clear(:steward), :word("lion")),
    promise(:awa, :bring, :clear(:steward)),
    promise(:yacine, :clear(:entourage), :maam_coming),
    promise(:pape, :wave, :maam_coming),
    promise(:mbaye, :clear(:crowd), :wave(:pape)),
  ]
}
