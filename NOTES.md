# Notes

## Open questions
- The spec doesn't say whether a promise is used up once it's kept. Here it stands all evening, so
  that a plan can be rehearsed. It's kept at most once in a turn, the first time its cue is noticed.
- The spec doesn't say why the grandmother can't simply be brought in early. Here the blessing has to
  come last, so if she gets in before the last turn, she goes back out to wait.

## Rules that must always hold
1. A command that's too long is refused, and costs me nothing. One that fits is never called too long.
2. The drums never give me more words than on the turn before, and on the last turn I get just one.
3. People keep a promise exactly when they can see or hear its cue, wherever I am.
4. I win only if my grandmother really gets to my brother, past everyone who's in her way.
5. The ending tells me about every link that failed, and why.
6. Every evening can be won, with commands that fit between the beats.
