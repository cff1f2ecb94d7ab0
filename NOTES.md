# Notes

## Rules that must always hold
README.md lists the lines that are known to be misread.

1. A command that's too long is refused, and costs me nothing. One that fits is never called too long,
   and the prompt always shows the room that I really have.
2. The drums never give me more words than on the turn before, and on the last turn I get just one.
3. People keep a promise exactly when they can see or hear its cue, wherever I am.
4. I win only if my grandmother really gets to my brother, past everyone who's in her way.
5. The ending tells me about every link that failed, each spoiled promise among them, and why.
6. Every evening can be won, with commands that fit between the beats.
7. A request that fits between the beats makes the same promises whether I say its cue before the
   deeds or after them. The rules on delays, releases, second acts, stray words and where Maam will be
   seen give the same answer on either side too. This doesn't cover a list whose last deed says its
   own time just before the "when", as in `whistle and now wave when I shout lion`.
8. Nobody does or promises a deed that I didn't ask for because of the words of my cue.
9. A delay, a partial release, or a shout after my walk or wait is refused for free, and never half
   done.
10. What I tell a second helper after a comma is never done or promised by the first.
11. Giving a reason never changes what's promised.
12. Nobody agrees to wait for a signal that I, or the helper whom I name, can't give.
13. The marshal spoils a promise exactly when I was told that he overheard it, and he has noticed its
    cue by the time that its maker does. A spoiled promise never opens a way.
14. I get `slow` at most once in an evening, unless I take it back. It never takes a turn, and nobody
    moves or acts because of it.

## Other rules that a player would notice

### The evening
- Free commands have to fit between the beats too. Once an evening is over, only one-word ones work.
- Asking someone includes the walk to them. One turn can ask one person for several things.
- A promise stands all evening, and is noticed by its maker, whoever is said to see the cue.
- The blessing comes last, so if Maam gets in before the last turn, she goes back out to wait.
- On the last turn, any word but a free command is shouted, and `wait` keeps silent.
- Maam walks one place a beat, and waits at a way that's shut.
- Nobody can see into or out of the entourage's place until it makes way, and I can't walk in on it.
- Only Awa and Pape leave their errands for a post, which can't be at ringside or the drums.
- If a word was only to be repeated, the ending says that nobody shouted it.
- An evening's number always gives the same evening.
- Nothing is saved. `undo` goes back any number of turns, and over `again` and `next`.

### Words and walks
- Punctuation separates words, but an apostrophe doesn't. Case and accents are ignored. Any of
  `; . ! ? &` is heard as a comma.
- A walk with a request after it is just that request, and `wait at the gate` is a walk. In `go to Awa
  and ask her to wave`, "her" is Awa and no cue, and likewise after "tell".
- A walk ends at the first place that doesn't follow "from", "out of", "through", "across", "past" or
  "via", so `go through the gate` is refused.
- A request with "not", "never" or another negative that the game knows is refused, unless that's in a
  reason, comes just after "shout" or "word", or is an agreed word at the end of its clause.
- A reason after "because", "since" or "so" is passed over with any delay or deed in it. So `go to the
  stands so you can wave when…` is refused as a post on a cue.
- After a whole cue, a phrase that begins "with" is passed over. But the place counts in `when Awa
  comes with Maam into the yard`.
- `wave your scarf` means just `wave`. After any other deed, a scarf is the sight of a wave.

### Which deed a cue is for
- A request in which no cue is heard is done at once, and isn't a promise.
- A cue that comes first is for each deed after it that has no cue of its own and doesn't say "now",
  as far as the next cue that comes first. Otherwise a deed with no cue shares the next deed's.
- "Now" counts just before a deed's verb as it does after the deed. A deed's own cue outranks it, and
  so does the cue of a request's only deed: `now wave when I shout lion` is a promise.
- If a request has one deed, no "when", and a last word that can be a cue, that's the cue even after a
  comma: `Mbaye, drum, wave` waits for a wave.
- `whistle, when Maam comes, wave` is refused, since the cue could be either deed's. So is a cue with
  no deed, and a deed that names one cue and is given another, as in `wave on the song when lion`.
- A word after "on" or "repeat" (or "echo", "relay" or "pass") is its deed's cue, whether or not anyone
  is listening for it. So in `wave and repeat tiger when I shout lion`, LION is only the wave's.
- In a request with a "when", any other word that nobody is listening for is passed over. If that
  leaves its deed with no cue, the request is refused.
- A deed's own object isn't its cue in a list: `wave and fetch Maam when…` shares the cue, even if
  someone is listening for MAAM.
- After "when you see" or "hear" someone, a verb before the comma is theirs, if a deed follows it:
  `Pape, when you see the crowd part, wave` asks only for a wave.
- Words after a comma are no cue if they can only be an order to a second helper: `Awa, wave`, `Awa
  should wave`, `Awa go to the gate` or `Awa wave lion`.

### What can be a cue
- A cue word works whoever shouts it. It can't be a command such as `help` or `wait`. A word that
  holds sentences together, such as `and`, `when` or `out`, is refused wherever it would be unclear.
- After a word to shout, only "too" and "as well" are passed over. `shout big lion when…` is refused.
- An agreed word is the cue by itself or after "hear", but `the whistle` is always Pape's.
- A signal that can't come gets the answer to `when I wave` if it's mine, the answer to asking for it
  if it's a helper's, and "When, exactly?" if it's Maam's or an obstacle's. But `Maam's rhythm` is
  Mbaye's drum.
- A cue about Maam is refused if it names an obstacle and no place, or if she leaves, is past or
  comes out of the only place that it names. "Through the gate" and "walks past the gate" mean at it.
- The procession and the wrestlers can't be a cue, so that the last word is always mine.

### Posts, delays and releases
- A post is taken up at once. With the cue on either side, `go to the stands and wave` is a post and
  a promise, and `wave and go to the stands` is refused.
- In a request with a cue, a place by itself in a list is a post: `Pape, stands, wave when lion`.
  Just after a cue about Maam's place or an open way, one on her route is refused as unclear.
- A delay is a count of beats before "after" or "later", or after "wait", or else "wait" by itself in
  a request with a cue. `wait here and wave when…` is a post.
- A partial release is a "forget" that names a deed, a cue or a place, whatever has been promised. A
  lone word is a cue here, as in `pape forget tiger`. A new request can follow `forget it`.

### Slowing the drums
- It's a command only as a line's one word, so not in `I slow`.
- On turns 7 to 9, it gives its usual answer and is used up.
- A `slow` that's refused is no step for `undo`. The reason is the first that applies: the evening is
  over, Mbaye has done it once already, or it's the last turn.

### The marshal
- He walks even after the last turn. Nothing blocks him, and he blocks nobody.
- Each paragraph that says where I am ends with where he is.
- I'm told once for each request that he overhears, even if he knew already.
- The same deed on another cue is another promise, and a deed with no cue is never spoiled.
- A spoiled promise lowers no banners, and doesn't shut a way that something else has opened.
- The ending lists spoiled promises first, by beat and then in the order made, even if I win. It
  blames him if the sight of an open way never came and he spoiled any promise to open it.
- `talk to the marshal` and `look at the marshal` can do without "to", "at" and "the". MARSHAL can't
  be a word to shout. On evenings 1 to 9, any line that names him says that he's off duty.
- On the last turn and after it, `hint` takes us both where we stood for the last word.
