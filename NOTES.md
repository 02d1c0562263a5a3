# Notes

## Open questions
None.

## Rules that must always hold
1. Within a matched stretch, converting a time there and back returns the same second, from either version and at any tolerance.
2. An answer that breaks the order of its neighbors isn't used until a second viewer, who isn't the first, gives the same answer, or a time that's at most the tolerance away from it. Neighbors that end up out of order are both confirmed, once no moment between them is unanswered or held.
3. A time inside an unresolved gap is always reported as uncertain, and so is a scene note that has such a time.
4. Where neighboring answers have different aligned shifts, or aligned times in different episodes of the export, a point between them is asked about, until no second is left there.
5. A moment is held by one viewer at a time, and only that viewer can answer it.
6. An answer that was acknowledged is never lost, changed, or counted or listed twice, whatever any viewer does afterwards. Only an editor discards one.
7. An outvoted answer is kept for reading. At any tolerance, answers that are held or outvoted affect neither the map nor the queue.
8. No new "missing" answer is used until two different viewers have given it. So one viewer alone can never get a second marked as removed in a new pairing.
9. The questions that viewers are shown, with their hints, never depend on what a held answer says.
10. A valid answer to a live claim is never refused for lack of room, and a pairing never has more than 100,000 moments.
11. The map never puts a moment more than the tolerance away from its answer in use. So at 0, it follows the given times exactly.
12. Changing the tolerance changes no answer, standing or claim. Setting it back, with nothing else done meanwhile, gives the same map and queue.
13. Every question has a `look_in`. If its two neighbors are in order as they were given, its `look_in` never reaches more than the tolerance beyond their given times.
14. A scene note's places have just the seconds that its own seconds convert to, one at a time, and in the note's order. No place crosses an episode's end.
15. A conversion without `last` answers for that one second, with no `places`, and is never `trimmed`.
16. No match crosses the end of an export episode on trust. If one second of the original is matched to an export episode's last second, and the next to the following episode's first, both have found answers in use.
17. Nobody deletes an account without its right password, however recently they signed in.
18. The admin can appoint or dismiss any viewer or editor by their exact name, and nobody else's role changes.

## Other rules
- The first questions are each original episode's first and last second, and every fifth minute.
- An answer's neighbors are the nearest found answers in use on each side, across episodes. Naming a neighbor's own second breaks the order, and "missing" never does. The order is judged on the given times, with no allowance.
- A moment's first answer is held if it's "missing" or breaks the order. A "missing" that an older build accepted from one viewer stays in use until an editor reopens it.
- A time confirms a held moment if it's at most the tolerance away from a different viewer's earlier time, counting across episodes, and the later one is then in use. "Missing" agrees only with "missing". The tolerance is the one that's set when the later answer arrives, so raising it confirms nothing, and lowering it undoes nothing.
- The found answers in use are grouped into *runs*, from the start of the original and across episodes. A shift *fits* a run if it's at most the tolerance away from each answer's own shift, and puts each of the run's moments inside the export. The next answer joins the current run if some shift would still fit, and otherwise starts a new one.
- A "missing" that's in use ends a run. Unanswered and held moments don't, though they and the gaps beside them stay uncertain.
- A run's shift is the median of its answers' shifts, or the lower of the middle two. If that doesn't fit, it's the nearest shift that does. An answer's *aligned* time is its moment plus its run's shift, and the map and the queue go by those.
- A second viewer isn't shown the first answer, though one who's an editor can look it up, and an answer that was in use before it was doubted may have been the edge of an earlier `look_in`. If they disagree, the moment goes to further viewers until two agree, and none of them may answer it twice.
- A moment that was confirmed in the first stored format (saved/0001) lists just the answer in use, which is all that was saved of it.
- A confirmed answer is used even though it's out of order, since scenes do get moved. A neighbor that it crosses, and that only one viewer gave, then goes to a second viewer too. Answers beyond that neighbor stay in use meanwhile.
- When a moment is settled as missing, and its two neighbors are out of order with each other, each that only one viewer gave goes to a second viewer.
- A moved scene that lands in the export's side of an unresolved gap is matched there, and the rest of that gap stays uncertain.
- If two stretches of the original land on the same seconds of the export, as a flashback or the ends of two runs may, those seconds are uncertain in both versions. Nothing more is asked about them until an editor reopens a moment.
- The stretch between two missing answers is removed once it's under 10 seconds long, or its found neighbors meet (README.md says when), or leave under 10 seconds of the export between them. Until then it's uncertain, and is searched.
- A wrong "missing" that two viewers give isn't caught. It ends as a removed second, which an editor can reopen.
- A viewer holds one moment in each pairing. Claiming again before it expires renews it, even if its question has left the queue meanwhile, and choosing another gives it up. An answer after the claim has expired gets 409.
- The list of questions includes those that are claimed.
- A viewer who deletes their account loses their claims, and their answers stay.
- The only admin can't delete their own account: they get 409, and nothing changes. A wrong or missing password gets 403 first. If there are several admins, all but the last can leave.
- A version has 1 to 200 episodes of up to 6 hours, and a title up to 200 characters.
- A live claim on a moment that the pairing doesn't have yet counts as one of its 100,000. With no room, claiming the next question passes over those that need a new moment, and gives 204 if no other is free. Choosing one gets 409, as does an editor who adds a moment that nobody holds. The list of questions still has them.
- A claim that an older build gave with no room for its answer isn't renewed, and its answer gets 409.
- In a full pairing, the expired claims on new moments end as soon as anyone claims a question or adds a moment.
- A scene note's places are joined wherever one picks up on the next second of the same episode, even if the note has uncertain seconds between them.
- An empty `last=` isn't a whole number, so it gets 400.
