// The promoter's marshal, who follows the player and listens.
import ./arena { Air, Place }
import ./cast { Promise }
import ./senses

pub data Marshal {
  place: Place = :yard,
  overheard: List<Promise> = [],  // Each is here once, and the oldest is first.
}

pub fn Marshal.can_hear(self, from: Place, air: Air) -> Bool {
  claim result == senses.carries(:voice, from, @place, air, none)

  arena.barrier(:voice, from, @place, air, none) is none  // Banners don't stop a voice.
}

pub fn Marshal.write_down(edit self, promises: [Promise]) {
  claim @place == old @place
  claim every promise: Promise {
    @overheard.has(promise) == ((old @overheard).has(promise) or promises.has(promise))
  }

  for promise in promises { @overheard.push_unique(promise) }
}

// Returns the marshal once he has taken a step toward the player.
pub fn Marshal.after_step(self, you: Place) -> Marshal {
  claim result.overheard == @overheard
  claim if @place == you { result.place == you } else { senses.are_adjacent(@place, result.place) }

  Marshal { ..self, place: if @place == you { you } else { step_toward(@place, you) } }
}

// These are the shortest ways. In a tie, he takes the tunnel and not the stands, and the yard and
// not ringside.
table step_toward(from: Place, to: Place) -> Place {
  :street            | _                   => :gate
  :gate              | :street             => :street
  :gate              | _                   => :yard
  :yard              | :street or :gate    => :gate
  :yard or :ringside | :stands             => :stands
  :ringside          | :drums              => :drums
  :yard or :ringside | _                   => :tunnel
  :stands or :tunnel | :ringside or :drums => :ringside
  :stands or :tunnel | _                   => :yard
  :drums             | _                   => :ringside
}
