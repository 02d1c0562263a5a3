# Notes
README.md explains the terms.

## Open questions
None.

## Rules that must always hold
1. Within a matched stretch, converting a time there and back returns the same second, from either version and at any tolerance.
2. A new answer that's "missing", or breaks the order of its neighbors, isn't used until a different viewer agrees with it. So one viewer alone can never get a second marked as removed in a new pairing. Neighbors that end up out of order are both confirmed, once no moment between them is unanswered or held.
3. A time inside an unresolved gap is always reported as uncertain, and so is a scene note that has such a time. A gap is unresolved, and is searched until no second is left in it, if its ends have different aligned shifts, or aligned times in different episodes of the export. So a match only runs from one of those episodes into the next if the seconds on both sides of the break have found answers in use.
4. A moment is claimed by one viewer at a time, and only that viewer can answer it.
5. An answer that was acknowledged is never lost, changed, or counted or listed twice, even if it's outvoted. Only an editor discards one.
6. What a held or outvoted answer says never affects the map, or the questions and their `look_in`, at any tolerance.
7. A valid answer to a live claim is never refused for lack of room, and no pairing goes over its limit on moments.
8. The map never puts a moment more than the tolerance away from its answer in use. So at 0, it follows the given times exactly.
9. Changing the tolerance changes no answer, standing or claim. Setting it back, with nothing else done meanwhile, gives the same map and queue.
10. Every question has a `look_in`. If its two neighbors are in order as they were given, it never reaches more than the tolerance beyond their given times.
11. A scene note's places have just the seconds that its own seconds convert to, one at a time, and in the note's order. No place crosses an episode's end.
12. Nobody deletes an account without its right password, however recently they signed in.
13. The admin can appoint or dismiss any viewer or editor by their exact name, and nobody else's role changes.

## Other rules

### Questions and claims
- The samples are each original episode's first and last second, and every fifth minute.
- The list of questions includes those that are claimed, and those that a full pairing has no room for.
- A viewer has one claim in each pairing. Claiming again before it expires renews it, even if its question has left the queue meanwhile, and choosing another gives it up. An answer after the claim has expired gets 409.
- A viewer who deletes their account loses their claims, and their answers stay.
- In a full pairing, claiming the next question passes over those that need a new moment, and gives 204 if no other is free. Choosing one gets 409, as does an editor who adds a moment that nobody has claimed. The expired claims on new moments end as soon as anyone claims a question or adds a moment there.

### Answers
- The order is judged on the given times, with no allowance. Naming a neighbor's own second breaks it, and "missing" never does.
- Two times agree if they're at most the tolerance apart, counting across episodes, and "missing" agrees only with "missing". The tolerance is the one that's set when the later answer arrives, so raising it confirms nothing, and lowering it undoes nothing.
- A second viewer isn't shown the held answer, though one that was in use before it was doubted may have been the edge of an earlier `look_in`. If they disagree, the moment goes to further viewers until two agree, and none of them may answer it twice.
- A confirmed answer is used even though it's out of order, since scenes do get moved. A neighbor that it crosses, and that only one viewer gave, then goes to a second viewer too. Answers beyond that neighbor stay in use meanwhile.
- When a moment is confirmed as missing, and its two neighbors are out of order with each other, each that only one viewer gave goes to a second viewer.
- A wrong "missing" that two viewers give isn't caught. It ends as a removed second, which an editor can reopen.

### Runs
- Runs are made from the start of the original, and go on across episodes. A shift *fits* a run if it's at most the tolerance away from each answer's own shift, and puts each of the run's moments inside the export. The next found answer in use joins the current run if some shift would still fit, and otherwise starts a new one.
- A "missing" that's in use ends a run. Unanswered and held moments don't, though they and the gaps beside them stay uncertain.
- A run's shift is the median of its answers' shifts, or the lower of the middle two. If that doesn't fit, it's the nearest shift that does.

### The map
- The stretch between two missing answers is removed once it's under 10 seconds long, or its neighbors meet, or leave under 10 seconds of the export between them. Until then it's uncertain, and is searched.
- A second of the export is added if no second of the original is put on it, and it isn't in the `look_in` of an unanswered or held moment, or of an unresolved gap. Such a gap stays uncertain in the original even if its neighbors meet.
- A moved scene that lands in the export's side of an unresolved gap is matched there, and the rest of that gap stays uncertain.
- If two stretches of the original land on the same seconds of the export, those seconds are uncertain in both versions. Nothing more is asked about them until an editor reopens a moment.
- A scene note's places are joined wherever one picks up on the next second of the same episode, even if the note has uncertain seconds between them.

### Data that an older build saved
- A "missing" that was accepted from one viewer stays in use until an editor reopens it.
- A moment that was confirmed in the first stored format (saved/0001) lists just the answer in use, which is all that was saved of it.
- A claim that was given with no room for its answer isn't renewed, and its answer gets 409.
