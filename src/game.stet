// One evening in play: what the player may do with a turn, and what comes of it.
import ./arena { Place }
import ./beat { Stage }
import ./cast { Cue, Deed, Helper, Promise, Task }
import ./chain { Chain, Spark }
import ./drums { Turn }
import ./evening { Evening }

pub type Favor = now(Deed) | on_cue(Deed, Cue) | post(Place) | stay | forget

// Each of these takes one turn. To ask someone, you walk over to them.
pub type Act = wait | go(Place) | shout(Text) | ask(Helper, List<Favor>)

pub type Refusal =
  | rites(Place)
  | cannot(Helper, Deed)
  | has_errands(Helper)
  | no_pass(Helper, Place)
  | no_crew
  | nothing_promised(Helper)

pub type Game {
  pub readonly evening: Evening,
  pub readonly turn: Turn = 1,
  pub readonly you: Place = :street,
  pub readonly promises: List<Promise> = [],
  pub readonly posts: [Place?; 6] = [none; 6],
  pub readonly finale: Chain? = none,  // This is the last turn's chain, once that has been played.
}

pub fn Game.new(take evening: Evening) -> Game { Game { evening } }

pub fn Game.post_of(self, who: Helper) -> Place? { @posts[Int(who)] }

pub fn Game.stage_on(self, turn: Turn) -> Stage {
  var stage = @evening.stage(turn)
  for who in Helper.all {
    if @post_of(who) is some(post) { stage.spots.put(who, post) }
  }

  stage
}

pub fn Game.stage(self) -> Stage { @stage_on(@turn) }

pub fn Game.is_over(self) -> Bool { @finale is not none }

pub fn Game.is_won(self) -> Bool {
  claim result == (@finale is some(last) and last.maam() == :ringside)

  @finale?.maam() == :ringside
}

// The others have a living to earn, or a duty to keep.
pub fn can_be_posted(who: Helper) -> Bool { who is :awa | :pape }

pub fn needs_pass(place: Place) -> Bool { place is :ringside | :drums }

fn Game.destination(self, act: Act) -> Place {
  match act {
    :go(place) => place
    :ask(who, _) => @stage().spots.of(who)
    :wait | :shout(_) => @you
  }
}

pub fn Game.refusal(self, act: Act) -> Refusal? {
  to = @destination(act)
  if to != @you and to == @stage().entourage { return :rites(to) }
  :ask(who, favors) = act else return none
  for favor in favors {
    if @favor_refusal(who, favor) is some(reason) { return reason }
  }

  none
}

fn Game.favor_refusal(self, who: Helper, favor: Favor) -> Refusal? {
  match favor {
    :now(deed) | :on_cue(deed, _) if not who.can(deed) => :cannot(who, deed)
    :now(:clear(:crew)) | :on_cue(:clear(:crew), _) | :on_cue(_, :clear(:crew))
      if @evening.crew is none => :no_crew
    :on_cue(_, :wave(waver)) if not waver.can(:wave) => :cannot(waver, :wave)
    :post(_) | :stay if not can_be_posted(who) => :has_errands(who)
    :post(place) if needs_pass(place) => :no_pass(who, place)
    :forget if not @promises.any(promise => promise.task.who == who) => :nothing_promised(who)
    :now(_) | :on_cue(..) | :post(_) | :stay | :forget => none
  }
}

// Takes a turn, and returns what it set off. It fails with a Refusal.
pub fn Game.play(edit self, act: Act) -> Chain {
  require not @is_over()
  claim fails == ((old self).refusal(act) is not none)
  claim if fails { identical(self, old self) }

  // Every promise that stands is in play, wherever you are.
  claim if succeeds {
    result.promises == @promises and result.stage == @stage_on(old @turn)
  }

  // Only the last turn ends the evening, and any other moves it on by one.
  claim if succeeds {
    if old @turn == drums.last_turn {
      @finale == result
    } else {
      @turn == old @turn + 1 and not @is_over()
    }
  }

  if @refusal(act) is some(reason) { fail reason }
  @you = @destination(act)
  spark = match act {
    :wait | :go(_) => Spark {}
    :shout(word) => chain.shout(word, @you)
    :ask(who, favors) => Spark { asked: @agree(who, favors) }
  }

  set_off = chain.run(@stage(), @promises, spark)
  if @turn == drums.last_turn { @finale = set_off } else { @turn += 1 }
  set_off
}

// Records what the helper agrees to, and returns what's to be done at once.
fn Game.agree(edit self, who: Helper, favors: [Favor]) -> List<Task> {
  var asked = List<Task>()
  for favor in favors {
    match favor {
      :now(deed) => asked.push_unique(Task { who, deed })
      :on_cue(deed, cue) => @promises.push_unique(Promise { task: Task { who, deed }, cue })
      :post(place) => @posts[Int(who)] = place
      :stay => @posts[Int(who)] = @stage().spots.of(who)
      :forget => @promises.retain(promise => promise.task.who != who)
    }
  }

  asked
}

// The words that somebody is listening for, oldest first.
pub fn Game.agreed_words(self) -> List<Text> {
  var words = List<Text>()
  for promise in @promises {
    if promise.cue is :word(word) { words.push_unique(word) }
  }

  words
}
