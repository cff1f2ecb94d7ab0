// The people who can help, those who are in the way, and the promises that helpers make.
import ./arena { Medium, Place }
import ./facts

pub table Helper | title: Str    | role: Str            | they: Str | their: Str {
  awa            | "Awa"         | "your cousin"        | "she"     | "her"
  fatou          | "Fatou"       | "the coffee seller"  | "she"     | "her"
  pape           | "Pape"        | "the water boy"      | "he"      | "his"
  yacine         | "Yacine"      | "the praise singer"  | "she"     | "her"
  samba          | "Uncle Samba" | "the old champion"   | "he"      | "his"
  mbaye          | "Mbaye"       | "the master drummer" | "he"      | "his"
}

// Each obstacle gives way to just one helper.
pub table Obstacle | title: Str              | opener: Helper {
  steward          | "the steward"           | :fatou
  entourage        | "the rival's entourage" | :yacine
  crew             | "the television crew"   | :samba
  crowd            | "the crowd"             | :mbaye
}

pub type Deed = bring | clear(Obstacle) | whistle | wave | shout(Text)

pub type Cue =
  | word(Text)  // It doesn't matter who shouts it.
  | wave(Helper)
  | any_wave
  | whistle
  | song
  | drum
  | clear(Obstacle)
  | maam_at(Place)
  | maam_coming  // She's anywhere on her way in.

pub data Task { who: Helper, deed: Deed }
pub data Promise { task: Task, cue: Cue }

pub fn Helper.can(self, deed: Deed) -> Bool {
  match deed {
    :bring => self == :awa
    :clear(obstacle) => self == obstacle.opener
    :whistle => self == :pape
    // He has a stick in one hand, and the skin under the other.
    :wave | :shout(_) => self != :mbaye
  }
}

// Tests whether doing the task brings the cue about.
pub fn Task.gives(self, cue: Cue) -> Bool {
  claim if cue is not :maam_at(_) | :maam_coming { result == facts.would_give(self, cue) }

  match cue {
    :word(word) => @deed == :shout(word)
    :wave(who) => self == Task { who, deed: :wave }
    :any_wave => @deed == :wave
    :whistle => @deed == :whistle
    :song => @deed == :clear(:entourage)
    :drum => @deed == :clear(:crowd)
    :clear(obstacle) => @deed == :clear(obstacle)
    :maam_at(_) | :maam_coming => @deed == :bring
  }
}

pub table medium(cue: Cue) -> Medium {
  :word(_) or :song => :voice
  :whistle          => :whistle
  :drum             => :drum
  :wave(_) or :any_wave or :clear(_) or :maam_at(_) or :maam_coming => :sight
}

// Where each helper is.
pub type Spots { places: [Place; 6] }

pub fn Spots.all_at(place: Place) -> Spots { Spots { places: [place; 6] } }
pub fn Spots.of(self, who: Helper) -> Place { @places[Int(who)] }
pub fn Spots.put(edit self, who: Helper, place: Place) { @places[Int(who)] = place }
