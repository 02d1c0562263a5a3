# Notes

## Open questions
1. **Should a removed stretch need a second viewer?** Today one viewer's word is enough for any answer that keeps the order. Someone who answers "missing" 769 times gets a whole two-hour episode marked as removed, and one wrong time inside a cut can get a kept scene marked as removed. An editor can only reopen moments one at a time, and can't see who answered or bar them. The alternative is to confirm such answers, or to let an editor discard all of one viewer's.
2. **What should a recap or a flashback map to?** If viewers locate one at the scene that it repeats, both it and that scene stay uncertain, with nothing in the queue. The alternative is to keep the match that's in order, and call the repeat removed.
3. **Are the limits large enough?** A series of 100 episodes that became 260 is refused, and has to be split into seasons. A removed stretch beside titles that the export added takes about 400 answers an hour to search, so a long original with a partial export can reach 100,000 moments. Viewers are then still given questions, and their answers get 409. The alternative is higher limits, or letting an editor mark a stretch as removed.
4. **May an editor be a second viewer?** Today they may, though they can read the held answer first. The alternative is to refuse them, or to hide held answers from them.
5. **May the only admin delete their own account?** Today they may, and nobody can then appoint or dismiss editors until the server is started with a new `ADMIN_NAME`. The alternative is to refuse it.

## Rules that must always hold
1. Within a matched stretch, converting a time there and back returns the same second, from either version.
2. An answer that breaks the order of its neighbors isn't used until a second viewer, who isn't the first, gives the same answer. Neighbors that end up out of order are both confirmed, once no moment between them is unanswered or held.
3. A time inside an unresolved gap is always reported as uncertain.
4. Where neighboring answers imply different shifts, a point between them is asked about, until the cut is found to the second.
5. A moment is held by one viewer at a time, and only that viewer can answer it.
6. An answer that was acknowledged is never lost, changed, or counted or listed twice, whatever any viewer does afterwards. Only an editor discards one.
7. An outvoted answer is kept for reading, and never affects the map.

## Other rules
- The first questions are each original episode's first and last second, and every fifth minute.
- An answer's neighbors are the nearest found answers in use on each side, across episodes. Naming a neighbor's own second breaks the order, and "missing" never does.
- A second viewer isn't shown the first answer, though one who's an editor can look it up, and an answer that was in use before it was doubted may have been the edge of an earlier `look_in`. If they disagree, the moment goes to further viewers until two agree, and none of them may answer it twice.
- A moment that was confirmed in the first stored format (saved/0001) lists just the answer in use, which is all that was saved of it.
- A confirmed answer is used even though it's out of order, since scenes do get moved. A neighbor that it crosses, and that only one viewer gave, then goes to a second viewer too. Answers beyond that neighbor stay in use meanwhile.
- When a moment is settled as missing, and its two neighbors are out of order with each other, each that only one viewer gave goes to a second viewer.
- A moved scene that lands in the export's side of an unresolved gap is matched there, and the rest of that gap stays uncertain.
- If two stretches of the original land on the same seconds of the export, as a flashback may, those seconds are uncertain in both versions. Nothing more is asked about them until an editor reopens a moment.
- The stretch between two missing answers is removed once it's under 10 seconds long, or its found neighbors leave under 10 seconds of the export between them. Until then it's uncertain, and is searched.
- A wrong "missing" isn't caught. It ends as a removed second, which an editor can reopen.
- A viewer holds one moment in each pairing. Claiming again before it expires renews it, even if its question has left the queue meanwhile, and choosing another gives it up. An answer after the claim has expired gets 409.
- The list of questions includes those that are claimed.
- A viewer who deletes their account loses their claims, and their answers stay.
- A version has 1 to 200 episodes of up to 6 hours, and a title up to 200 characters. A pairing holds up to 100,000 moments, and a write that adds another gets 409.
