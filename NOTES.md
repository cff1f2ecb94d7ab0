# Notes

## Rules that must always hold
1. A command that's too long is refused, and costs me nothing. One that fits is never called too long.
2. The drums never give me more words than on the turn before, and on the last turn I get just one.
3. People keep a promise exactly when they can see or hear its cue, wherever I am.
4. I win only if my grandmother really gets to my brother, past everyone who's in her way.
5. The ending tells me about every link that failed, and why.
6. Every evening can be won, with commands that fit between the beats.
7. A request that fits between the beats makes the same promises whether I say its cue before the
   deeds or after them. This doesn't cover a list whose last deed says its own time just before the
   "when", as in `whistle and now wave when I shout lion`.
8. Nobody does or promises a deed that I didn't ask for because of the words of my cue.
9. A delay, a partial release, or a shout after my walk or wait is refused for free, and never half
   done.
10. The rules on those, on where Maam will be seen and on stray words give the same answer whether my
    cue comes before the deeds or after them.
11. The marshal spoils a promise exactly when I was told that he overheard it, and he has noticed its
    cue by the time that its maker does.
12. A spoiled promise never opens a way, and the ending explains each one.
13. `slow` never takes a turn, and nobody moves or acts because of it.
14. I get `slow` at most once in an evening, unless I take it back.
15. The prompt always shows the room that I really have.
16. What I tell a second helper after a comma is never done or promised by the first.
17. Giving a reason never changes what's promised.
18. Nobody agrees to wait for a signal that I, or the helper whom I name, can't give.

## Other rules that a player would notice
- Punctuation separates words, but an apostrophe doesn't. Case and accents are ignored.
- Free commands have to fit between the beats too. A command that's misunderstood or refused is free.
- Unknown words are passed over, so that a polite sentence works.
- Asking someone includes the walk to them. One turn can ask one person for several things.
- My own walk or wait with a shout after it is refused, and so is my wait with a request after it.
  A walk with a request after it is just that request, and `wait at the gate` is a walk.
- A request with no cue is done at once, and isn't a promise.
- A cue that comes first is for each deed after it that has no cue of its own and doesn't say "now",
  as far as the next cue that comes first. Otherwise a deed with no cue shares the next deed's.
- "Now" counts just before a deed's verb as it does after the deed. A deed's own cue outranks it, and
  so does the cue of a request's only deed: `now wave when I shout lion` is a promise.
- A comma between two deeds is heard as "and", and so is any of `; . ! ? &`. But if a request has
  one deed, no "when", and a last word that can be a cue, it's the cue: `Mbaye, drum, wave` waits
  for a wave.
- A comma with another helper's name after it, and then a deed or a place, is refused as talking to
  two people, unless those words are the cue of a deed that has no other. They're no cue if they can
  only be an order: `Awa, wave`, `Awa should wave`, `Awa go to the gate` or `Awa wave lion`.
- In a request with a cue, a place by itself in a list is a post: `Pape, stands, wave when lion`.
  Just after a cue about Maam's place or an open way, one on her route is refused as unclear.
- `whistle, when Maam comes, wave` is refused, since the cue could be either deed's.
- After "when you see" or "hear" someone, a verb before the comma is theirs, if a deed follows it:
  `Pape, when you see the crowd part, wave` asks only for a wave.
- A wave, whistle, song or drum is refused if its named giver can't give it. Mine gets the answer to
  `when I wave`, a helper's the answer to asking them for it, and Maam's or an obstacle's "When,
  exactly?" But `Maam's rhythm` is Mbaye's drum.
- A deed has one cue. Two cues for it are refused, as in `wave on the song when I shout lion`, and so
  is a cue with no deed. A word after "on" or "repeat" is a cue whether or not anyone is listening for
  it, so `repeat tiger when I shout lion` has two. `repeat it` and `repeat lion` add none to LION.
- A cue is about its subject, and is noticed by the one who promises, whoever is said to see it.
- A reason after "because", "since" or "so" is passed over anywhere in a request, with any negative,
  delay or deed in it. So `go to the stands so you can wave when…` is refused as a post on a cue.
- After a whole cue, a phrase that begins "with" is passed over. But the place counts in `when Awa
  comes with Maam into the yard`.
- `wave your scarf` and `wave with your scarf` mean just `wave`. After any other deed, a scarf is the
  sight of a wave.
- A cue about Maam is refused if it names an obstacle and no place, or if she leaves, is past or
  comes out of the only place that it names. "Through the gate" and "walks past the gate" mean at it.
- A request with a delay is refused. That's a count of beats before "after" or "later", or after
  "wait", or else "wait" by itself in a request with a cue. `wait here and wave when…` is a post.
- Promises are released all together, so a "forget" that names a deed, a cue or a place is refused,
  whatever has been promised. A lone word is a cue here, as in `pape forget tiger`. A new request can
  follow `forget it`, with its cue on either side.
- A request with a negative in it is refused, unless that's the word to shout or in a reason.
- In a request with a "when" (or "once" and the like), a word that nobody is listening for yet is a
  cue only after a "when" or "on" of its own. Otherwise it's passed over, and if that leaves its deed
  with no cue, the request is refused. But the word after "repeat" (or "echo", "relay" or "pass") is
  its cue without one, so in `wave and repeat tiger when I shout lion`, LION is only the wave's,
  as it is in `wave and whistle on tiger when I shout lion`.
- In `go to Awa and ask her to wave`, "her" is Awa and no cue, and likewise after "tell".
- After a word to shout, only "too" and "as well" are passed over. `shout big lion when…` is refused.
- An agreed word is the cue by itself or after "hear", but `the whistle` is always Pape's.
  So once WHISTLE is agreed, `when you hear me whistle` waits for that word.
- A walk ends at the first place that it doesn't come from or pass, so `go through the gate` is refused.
- A deed's own object isn't its cue in a list: `wave and fetch Maam when…` shares the cue, even if
  someone is listening for MAAM.
- A post is taken up at once. With the cue on either side, `go to the stands and wave` is a post and
  a promise, and `wave and go to the stands` is refused.
- A promise stands all evening, so a plan can be rehearsed. It's kept at most once in a turn, the
  first time its cue is noticed.
- The blessing comes last, so if Maam gets in before the last turn, she goes back out to wait.
- A cue word works whoever shouts it. It can't be a command such as `help` or `wait`. A word that
  holds sentences together, such as `and`, `when` or `out`, is refused wherever it would be unclear.
- The procession and the wrestlers can't be a cue, so that the last word is always the player's.
- On the last turn, any word but a free command is shouted, and `wait` keeps silent.
- If a word was only to be repeated, the ending says that nobody shouted it.
- A way stays open for two beats. Maam walks one place a beat, and waits at a way that's shut.
- Nobody can see into or out of the entourage's place until it makes way, and the player can't walk
  in on it.
- Only Awa and Pape leave their errands for a post, which can't be at ringside or the drums.
- An evening's number always gives the same evening. It can be won with at most seven favors.
- Nothing is saved. `undo` goes back any number of turns, and over `again` and `next`.

### Slowing the drums
- On turns 7 to 9, `slow` gives its usual answer and is used up, though it adds just one word.
- A `slow` that's refused changes nothing, and is no step for `undo`. The reason is the first that
  applies: the evening is over, Mbaye has done it once already, or it's the last turn.
- It's a command only as a line's one word, so not in `I slow`. SLOW can't be a word to shout, and
  elsewhere in a line it's like any unknown word.

### The marshal
- He's on duty from evening 10, and has no bearing on an evening's errands, air or obstacles.
- He starts in the yard. After each turn's beats, even the last turn's, he walks one place toward me
  by the shortest way. In a tie he takes the tunnel over the stands, and the yard over ringside.
  Nothing blocks him, and he blocks nobody.
- Each paragraph that says where I am ends with where he is.
- A request is spoken where I find its helper. If a voice from there reaches him before he walks, he
  overhears each promise in it to clear a way. I'm told once for the request, even if he knew already.
- He remembers a deed with its cue all evening, even after `forget it`. The same deed on another cue
  is another promise, and a deed with no cue is never spoiled.
- A spoiled promise is still kept, in a rehearsal too: its maker goes to the obstacle, and the song or
  drum is still a cue. It lowers no banners, and doesn't shut a way that something else has opened.
- The ending lists spoiled promises first, by beat and then in the order made, even if I win. It
  blames him if the sight of an open way never came and he spoiled any promise to open it.
- `marshal`, `talk to the marshal` and `look at the marshal` are free, and can do without "to", "at"
  and "the". Any other line that names him is refused, so MARSHAL can't be a word to shout. On evenings
  1 to 9 they all say that he's off duty. Once an evening is over, only one-word commands work.
- On his evenings, `hint` supposes that I wait until turn 9 and then walk. On the last turn and after
  it, it takes us both where we stood for the last word.
