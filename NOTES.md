# Notes

## Open questions
- **How exact are viewers?** Answers are whole seconds and are compared exactly, so two that differ by one second disagree. An export that runs at another speed (24 against 25 frames) would look like a cut every 25 seconds.
- **Who may be a viewer?** Anyone may sign up, and "a second viewer" means a second account. One person with two accounts can confirm their own answer.
- **How fine should the search be?** The original is sampled every 5 minutes, and equal shifts on both sides of a gap count as a match. So a scene that was swapped for one of exactly its length can be missed, and so can a kept scene of under 10 seconds inside a removed stretch, or a scene that was moved out of one.

## Rules that must always hold
1. Within a matched stretch, converting a time there and back returns the same second, from either version.
2. An answer that breaks the order of its neighbors isn't used until a second viewer, who isn't the first, gives the same answer.
3. A time inside an unresolved gap is always reported as uncertain.
4. Where neighboring answers imply different shifts, a point between them is asked about, until the cut is found to the second.
5. A moment is held by one viewer at a time, and only that viewer can answer it.
6. An answer that was acknowledged is never lost, and never counted twice.
