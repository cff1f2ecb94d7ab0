// Finds a way to win an evening. The search may miss some ways, but what it returns has been
// played.
import ./arena { Place }
import ./beat { Stage }
import ./cast { Cue, Helper, Promise, Task }
import ./chain { Chain }
import ./drums
import ./evasion
import ./evening { Evening }
import ./game { Act, Favor, Game }
import ./verdict

pub const last_word = "lion"

// There are eight turns with room for a promise, so this leaves the player one to spare.
const max_favors = 7

// A plan asks for one favor each turn, and uses only cues that have a one-word name. So each of
// its requests can be made in three words.
const cues: List<Cue> = [
  :word(last_word),
  :clear(:steward),
  :maam_coming,
  :maam_at(:yard),
  :maam_at(:tunnel),
  :song,
  :clear(:entourage),
  :clear(:crew),
  :whistle,
  :any_wave,
]

// A plan that's partly made. `stage` is the last turn's, with its posts taken up. It has no
// marshal, since he's only reckoned with when the favors are given their turns.
data Draft {
  stage: Stage,
  stand: Place,
  promises: List<Promise> = [],
  posts: List<(Helper, Place)> = [],
}

fn Draft.cost(self) -> Int { @promises.size + @posts.size }
fn Draft.run(self) -> Chain { chain.run(@stage, @promises, chain.shout(last_word, @stand)) }
fn Draft.has(self, task: Task) -> Bool { @promises.any(promise => promise.task == task) }

// Tests whether playing these acts from the start, with none refused, wins the evening.
pub fn wins(tonight: Evening, acts: [Act]) -> Bool {
  var played = Game.new(tonight)
  for act in acts {
    if played.is_over() { return false }
    _ = played.play(act) catch _ { return false }
  }

  played.is_won()
}

// Returns an act for each turn, asking for as few favors as it can.
pub fn plan(tonight: Evening) -> List<Act>? {
  claim if result is some(acts) { wins(tonight, acts) }

  stage = tonight.stage(drums.last_turn)
  needed = needed_tasks(stage)
  for budget in needed.size..=max_favors {
    for stand in Place.all {
      acts = complete(tonight, Draft { stage: copy stage, stand }, needed, budget) else continue
      if wins(tonight, acts) { return acts }
    }
  }

  none
}

// Lists what has to be done, in the order that Maam needs it.
fn needed_tasks(stage: Stage) -> List<Task> {
  obstacles = verdict.obstacles_ahead(chain.run(stage, [], chain.Spark {}))
  var tasks = obstacles.map(obstacle => Task { who: obstacle.opener, deed: :clear(obstacle) })
  tasks.insert(1, Task { who: :awa, deed: :bring })
  tasks
}

// Adds a link for each of the tasks that are left, and backs up from any that doesn't help Maam.
fn complete(tonight: Evening, draft: Draft, left: [Task], budget: Int) -> List<Act>? {
  if draft.has(Task { who: :awa, deed: :bring }) {
    ahead = verdict.obstacles_ahead(draft.run())
    if ahead.any(obstacle => draft.has(Task { who: obstacle.opener, deed: :clear(obstacle) })) {
      return none
    }
  }

  task = left.first() else return schedule(tonight, draft)
  room = budget - (left.size - 1)
  for next in promised(draft, task, cues, room) + relayed(draft, task, room) {
    if complete(tonight, next, left[1..], budget) is some(acts) { return acts }
  }

  none
}

// Returns each way, costing at most `room` in all, to have the task done on one of these cues.
fn promised(draft: Draft, task: Task, on: [Cue], room: Int) -> List<Draft> {
  var found = List<Draft>()
  for placed in placements(draft, task.who) {
    if placed.cost() + 1 > room { continue }
    set_off = placed.run()
    for cue in on {
      if set_off.was_noticed(task.who, cue) {
        found.push(Draft { ..placed, promises: placed.promises + [Promise { task, cue }] })
      }
    }
  }

  found
}

// The same, with someone else passing the cue along by a whistle or a wave.
fn relayed(draft: Draft, task: Task, room: Int) -> List<Draft> {
  var found = List<Draft>()
  for who in Helper.all {
    for (deed, cue) in signals {
      relay = Task { who, deed }
      if who == task.who or not who.can(deed) or draft.has(relay) { continue }
      for passed in promised(draft, relay, cues, room - 1) {
        found += promised(passed, task, [cue], room)
      }
    }
  }

  found
}

const signals: List<(cast.Deed, Cue)> = [(:whistle, :whistle), (:wave, :any_wave)]

// Returns the draft as it is, and then with the helper at each post that they could take up.
fn placements(draft: Draft, who: Helper) -> List<Draft> {
  var found: List<Draft> = [draft]
  if not game.can_be_posted(who) or draft.posts.any(post => post.0 == who) { return found }
  for place in Place.all {
    if game.needs_pass(place) or place == draft.stage.spots.of(who) { continue }
    var posted = copy draft
    posted.stage.spots.put(who, place)
    posted.posts.push((who, place))
    found.push(posted)
  }

  found
}

// Gives each favor a turn on which its helper can be reached, and ends with the walk and the word.
fn schedule(tonight: Evening, draft: Draft) -> List<Act>? {
  var waiting = draft.posts.map(((who, place)) => Act.ask(who, [Favor.post(place)]))
  for Promise { task, cue } in draft.promises {
    waiting.push(:ask(task.who, [:on_cue(task.deed, cue)]))
  }

  finish: List<Act> = [:go(draft.stand), :shout(last_word)]
  if tonight.has_marshal { return evasion.schedule(Game.new(tonight), waiting, finish) }

  var played = Game.new(tonight), acts = List<Act>()
  while played.turn < drums.last_turn - 1 {
    ready = waiting.find_where(act => played.refusal(act) is none)
    act: Act = if ready is some(at) { waiting.remove(at) } else { :wait }
    _ = played.play(act) catch _ { panic("an act that has no refusal can be played") }
    acts.push(act)
  }

  if not waiting.is_empty() or played.refusal(:go(draft.stand)) is not none { return none }
  acts + finish
}
