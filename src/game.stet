// One evening in play: what the player may do with a turn, and what comes of it.
import ./arena { Place }
import ./beat { Sign, Stage }
import ./cast { Cue, Deed, Helper, Promise, Task }
import ./chain { Chain, Spark }
import ./drums { Turn }
import ./evening { Evening }
import ./marshal { Marshal }
import ./senses

pub type Favor = now(Deed) | on_cue(Deed, Cue) | post(Place) | stay | forget

// Each of these takes one turn. To ask someone, you walk over to them.
pub type Act = wait | go(Place) | shout(Text) | ask(Helper, List<Favor>)

pub type Refusal =
  | rites(Place)
  | cannot(Helper, Deed)
  | has_errands(Helper)
  | no_pass(Helper, Place)
  | no_crew
  | nothing_promised(Helper)

pub type SlowRefusal = already_slowed | last_word

pub type Game {
  pub readonly evening: Evening,
  pub readonly turn: Turn = 1,
  pub readonly you: Place = :street,
  pub readonly promises: List<Promise> = [],
  pub readonly posts: [Place?; 6] = [none; 6],
  pub readonly marshal: Marshal?,
  pub readonly slowed_turn: Turn? = none,
  pub readonly finale: Chain? = none,  // This is the last turn's chain, once that has been played.
}
  // The evening is decided on the last turn, by the promises that stand and the arena as it is
  // then.
  claim if @finale is some(last) {
    @turn == drums.last_turn
      and last.promises == @promises
      and is_staged(@evening, @posts, drums.last_turn, last.stage)
  }
  claim every promise in @promises { is_possible(@evening, promise) }
  claim if @slowed_turn is some(slowed) { slowed <= @turn }
  // The marshal is there on just his evenings, and notes only promises to clear a way.
  claim (@marshal is not none) == @evening.has_marshal
  claim if @marshal is some(him) {
    every promise in him.overheard { promise.task.deed is :clear(_) }
  }

// Everyone is at their post, or else where their errands have taken them by this turn.
pub spec fn is_staged(tonight: Evening, posts: [Place?; 6], turn: Turn, stage: Stage) -> Bool {
  stage.air == tonight.air
    and stage.crew == tonight.crew
    and stage.entourage == tonight.entourage.at(turn)
    and every who: Helper {
      stage.spots.of(who) == (posts[Int(who)] else tonight.rounds[Int(who)].at(turn))
    }
}

// Nobody promises another's job, or waits for a crew that isn't there.
spec fn is_possible(tonight: Evening, promise: Promise) -> Bool {
  promise.task.who.can(promise.task.deed)
    and (promise.cue != :clear(:crew) or tonight.crew is not none)
}

pub fn Game.new(take evening: Evening) -> Game {
  on_duty: Marshal? = if evening.has_marshal { Marshal {} } else { none }
  Game { evening, marshal: on_duty }
}

pub fn Game.post_of(self, who: Helper) -> Place? { @posts[Int(who)] }

// The marshal is left as he is now, since where he'll be depends on the player.
pub fn Game.stage_on(self, turn: Turn) -> Stage {
  claim is_staged(@evening, @posts, turn, result) and result.marshal == @marshal

  var stage = Stage { ..@evening.stage(turn), marshal: @marshal }
  for who in Helper.all {
    if @post_of(who) is some(post) { stage.spots.put(who, post) }
  }

  stage
}

pub fn Game.stage(self) -> Stage { @stage_on(@turn) }

pub fn Game.is_over(self) -> Bool { @finale is not none }

pub fn Game.is_won(self) -> Bool {
  claim result == (@finale is some(last) and last.maam() == :ringside)

  @finale?.maam() == :ringside
}

// How many words fit between the beats on this turn.
pub fn Game.room(self) -> Size {
  // Slowing gives its own turn two more words, or one on turns 7 to 9, and no other turn any.
  claim result - drums.word_limit(@turn)
    == if @slowed_turn != @turn or @turn == 10 { 0 } else if @turn <= 6 { 2 } else { 1 }

  // Slowed or not, a turn never has more room than the one before, and the last has one word.
  claim if @turn > 1 { result <= drums.word_limit(@turn - 1) }
  claim if @turn == drums.last_turn { result == 1 }

  if @slowed_turn == @turn { drums.slowed_limit(@turn) } else { drums.word_limit(@turn) }
}

// The turn is slowed, and that's all: no time has passed, and nobody has moved or acted.
pub spec fn is_only_slowed(before: Game, after: Game) -> Bool {
  identical(after, Game { ..before, slowed_turn: before.turn })
}

// Has Mbaye draw out the beat for this turn. It fails with a SlowRefusal.
pub fn Game.slow(edit self) {
  claim succeeds == (old @slowed_turn is none and old @turn < drums.last_turn)
  claim if fails { identical(self, old self) }
  claim if succeeds { is_only_slowed(old self, self) }

  // It's never spent for nothing.
  claim if succeeds { @room() > (old self).room() }

  if @slowed_turn is not none { fail SlowRefusal.already_slowed }
  if @turn == drums.last_turn { fail SlowRefusal.last_word }
  @slowed_turn = @turn
}

// The others have a living to earn, or a duty to keep.
pub fn can_be_posted(who: Helper) -> Bool { who is :awa | :pape }

pub fn needs_pass(place: Place) -> Bool { place is :ringside | :drums }

fn Game.destination(self, act: Act) -> Place {
  match act {
    :go(place) => place
    :ask(who, _) => @stage().spots.of(who)
    :wait | :shout(_) => @you
  }
}

spec fn is_fair(tonight: Evening, who: Helper, favor: Favor) -> Bool {
  if favor is :on_cue(deed, cue) {
    is_possible(tonight, Promise { task: Task { who, deed }, cue })
  } else {
    true
  }
}

pub fn Game.refusal(self, act: Act) -> Refusal? {
  claim if result is none and act is :ask(who, favors) {
    every favor in favors { is_fair(@evening, who, favor) }
  }

  to = @destination(act)
  if to != @you and to == @stage().entourage { return :rites(to) }
  :ask(who, favors) = act else return none
  for favor in favors {
    if @favor_refusal(who, favor) is some(reason) { return reason }
  }

  none
}

fn Game.favor_refusal(self, who: Helper, favor: Favor) -> Refusal? {
  match favor {
    :now(deed) | :on_cue(deed, _) if not who.can(deed) => :cannot(who, deed)
    :now(:clear(:crew)) | :on_cue(:clear(:crew), _) | :on_cue(_, :clear(:crew))
      if @evening.crew is none => :no_crew
    // Any other signal that can't come is refused as it's read, in src/givers.stet.
    :on_cue(_, :wave(waver)) if not waver.can(:wave) => :cannot(waver, :wave)
    :post(_) | :stay if not can_be_posted(who) => :has_errands(who)
    :post(place) if needs_pass(place) => :no_pass(who, place)
    :forget if not @promises.any(promise => promise.task.who == who) => :nothing_promised(who)
    :now(_) | :on_cue(..) | :post(_) | :stay | :forget => none
  }
}

// The promise is among these favors, and no "forget it" comes after it.
spec fn is_agreed(who: Helper, favors: [Favor], promise: Promise) -> Bool {
  last = favors.last() else return false
  if last == :on_cue(promise.task.deed, promise.cue) and promise.task.who == who { return true }
  last != :forget and is_agreed(who, favors[..favors.size - 1], promise)
}

spec fn stands_after(before: [Promise], who: Helper, favors: [Favor], promise: Promise) -> Bool {
  is_released = promise.task.who == who and favors.has(:forget)
  is_agreed(who, favors, promise) or (before.has(promise) and not is_released)
}

// `spot` is where the helper was found, and `post` is the one that they had.
spec fn post_after(post: Place?, spot: Place, favors: [Favor]) -> Place? {
  last = favors.last() else return post
  earlier = post_after(post, spot, favors[..favors.size - 1])
  match last {
    :post(place) => place
    :stay => earlier else spot
    :now(_) | :on_cue(..) | :forget => earlier
  }
}

// The promises are the earlier ones and those just agreed, and only this helper's post may change.
spec fn is_recorded(before: Game, after: Game, who: Helper, favors: [Favor]) -> Bool {
  errand = before.evening.rounds[Int(who)].at(before.turn)
  (every promise: Promise {
    after.promises.has(promise) == stands_after(before.promises, who, favors, promise)
  })
    and after.posts[Int(who)] == post_after(before.posts[Int(who)], errand, favors)
    and every other: Helper {
      other == who or after.posts[Int(other)] == before.posts[Int(other)]
    }
}

spec fn are_asked(tasks: [Task], who: Helper, favors: [Favor]) -> Bool {
  every task: Task {
    tasks.has(task) == (task.who == who and favors.has(:now(task.deed)))
  }
}

// The act asks for this promise to clear a way, and a voice carries from its helper to the marshal.
pub spec fn is_overheard(game: Game, act: Act, promise: Promise) -> Bool {
  game.marshal is some(him)
    and act is :ask(who, favors)
    and promise.task.who == who
    and promise.task.deed is :clear(_)
    and favors.has(:on_cue(promise.task.deed, promise.cue))
    and senses.carries(:voice, game.stage().spots.of(who), him.place, game.evening.air, none)
}

// Lists the promises that the marshal would overhear, if this were the next act.
pub fn Game.overheard(self, act: Act) -> List<Promise> {
  claim every promise: Promise { result.has(promise) == is_overheard(self, act, promise) }

  him = @marshal else return []
  :ask(who, favors) = act else return []
  if not him.can_hear(@destination(act), @evening.air) { return [] }
  var heard = List<Promise>()
  for favor in favors {
    if favor is :on_cue(deed, cue) and deed is :clear(_) {
      heard.push(Promise { task: Task { who, deed }, cue })
    }
  }

  heard
}

// Takes a turn, and returns what it set off. It fails with a Refusal.
pub fn Game.play(edit self, act: Act) -> Chain {
  require not @is_over()
  claim fails == ((old self).refusal(act) is not none)
  claim if fails { identical(self, old self) }

  // Every promise that stands is in play, wherever you are.
  claim if succeeds {
    result.promises == @promises
      and result.stage == Stage { ..@stage_on(old @turn), marshal: result.stage.marshal }
  }

  // The marshal overhears before the beats, and walks after them.
  claim if succeeds {
    if old @marshal is some(before) {
      result.stage.marshal is some(during)
        and during.place == before.place
        and @marshal == during.after_step(@you)
        and every promise: Promise {
          during.overheard.has(promise)
            == (before.overheard.has(promise) or is_overheard(old self, act, promise))
        }
    } else {
      result.stage.marshal is none and @marshal is none
    }
  }

  // You shout from where you stand, and nothing else starts a chain but what you ask for at once.
  claim if succeeds {
    match act {
      :wait => @you == old @you and result.spark == Spark {}
      :go(place) => @you == place and result.spark == Spark {}
      :shout(word) => @you == old @you
        and result.spark == Spark { shout: Sign { cue: :word(word), from: old @you } }
      :ask(who, favors) => @you == (old self).stage().spots.of(who)
        and result.spark.shout is none
        and are_asked(result.spark.asked, who, favors)
    }
  }

  // Promises and posts change only when you ask, and then just as you asked.
  claim @evening == old @evening
  claim if succeeds and act is :ask(who, favors) {
    is_recorded(old self, self, who, favors)
  } else {
    @promises == old @promises and @posts == old @posts
  }

  // No turn gives back the slowing, and the next one has its usual room.
  claim @slowed_turn == old @slowed_turn
  claim if succeeds { @room() == drums.word_limit(@turn) }

  // Only the last turn ends the evening, and any other moves it on by one.
  claim if succeeds {
    if old @turn == drums.last_turn {
      @finale == result
    } else {
      @turn == old @turn + 1 and not @is_over()
    }
  }

  if @refusal(act) is some(reason) { fail reason }
  overheard = @overheard(act)
  if edit @marshal is some(him) { him.write_down(overheard) }
  @you = @destination(act)
  spark = match act {
    :wait | :go(_) => Spark {}
    :shout(word) => chain.shout(word, @you)
    :ask(who, favors) => Spark { asked: @agree(who, favors) }
  }

  set_off = chain.run(@stage(), @promises, spark)
  @marshal = @marshal?.after_step(@you)
  if @turn == drums.last_turn { @finale = set_off } else { @turn += 1 }
  set_off
}

// Records what the helper agrees to, and returns what's to be done at once.
fn Game.agree(edit self, who: Helper, favors: [Favor]) -> List<Task> {
  proved require not @is_over()
  proved require every favor in favors { is_fair(@evening, who, favor) }
  claim is_recorded(old self, self, who, favors) and are_asked(result, who, favors)
  claim identical(self, Game { ..old self, promises: @promises, posts: @posts })

  var asked = List<Task>()
  for at, favor in favors {
    invariant are_asked(asked, who, favors[..at])
    invariant every promise: Promise {
      @promises.has(promise) == stands_after(old @promises, who, favors[..at], promise)
    }

    invariant @posts[Int(who)]
      == post_after((old @posts)[Int(who)], @evening.rounds[Int(who)].at(@turn), favors[..at])

    match favor {
      :now(deed) => asked.push_unique(Task { who, deed })
      :on_cue(deed, cue) => @promises.push_unique(Promise { task: Task { who, deed }, cue })
      :post(place) => @posts[Int(who)] = place
      :stay => @posts[Int(who)] = @stage().spots.of(who)
      :forget => @promises.retain(promise => promise.task.who != who)
    }
  }

  asked
}

// The words that somebody is listening for, oldest first.
pub fn Game.agreed_words(self) -> List<Text> {
  var words = List<Text>()
  for promise in @promises {
    if promise.cue is :word(word) { words.push_unique(word) }
  }

  words
}
