# Reviews

## 2027-01-08, at 8a45767

**No bug found.** All of this was tried on the built server:
- 1,800 generated recuts, answered by four viewers side by side, with moved scenes, slips, wrong answers, reopened moments and changes of tolerance. The map, both conversions and random scene notes always agreed with each other. Where a finished map was well off the true recut, the case fitted one of README.md's limits.
- Extreme and malformed numbers, odd titles, Turkish names, one-second versions, strangers and viewers on editors' routes, and the admin demoting themselves.
- Repeated answers with and without a key, eight copies of one answer at once, four claims on one moment at once, and three kills under load. All 1,260 acknowledged answers were listed once. With its data file cut short, the server refused to start, and said why.
- 200 episodes at another frame rate, with 103,625 answers, and then filled to 100,000 moments. The map took about 0.1 s, and notes and claims about 0.02 s.

### For the owner to decide
README.md or NOTES.md allows each of these, but each could hurt an editor. Each pairing has one episode in each version, and tolerance 0 unless it says otherwise.

1. **One stranger can settle a map wrongly.** Anyone may sign up, and a second viewer is just a second account. Two accounts that said "missing" to everything got a whole two-hour episode marked `removed`. Deleting an account and joining again under the same name also confirms one's own answer. Even one account can finish a 601-second pairing, by finding 0, 300 and 600 at their own seconds. The editor's list names no viewer, and answers are discarded one moment at a time. Should viewers be approved, or an editor be able to discard one account's answers?
2. **A moved scene can be reported wrongly, though every answer is right and the queue is empty.** Should a map say which parts no viewer has looked at?
   - With `"original":[901],"export":[561]`, the export cuts 200–599, but plays 310–369 at its end. That note is `removed`, and the export's 501–560 is `added`.
   - With 601 seconds in both, the export swaps 50–149 and 150–249. The queue ends after three answers, and the note 60–140 is `matched` at 60–140. It really plays at 160–240.
3. **`added` can be taken back.** With 901 seconds in both, the export opens with the original's 580–639. After one answer (0 is at 60), the export's note 10–50 is `added`, with three questions still open. Once they're worked through, it's `matched` at 590–630. Should it be `uncertain` until the queue is empty?
4. **With a tolerance, a note across a cut can stay `uncertain` after the queue is empty.** With `"original":[601],"export":[551]` and tolerance 1, 100–149 is cut, and both 99 and 150 are confirmed at 99. The note 90–160 is `uncertain`, with the places 90–98 and 100–109, and nothing more is asked. The scene-note ticket expects such a note to be `trimmed`, with one place. With viewers who stayed within tolerance 2, of 120 notes across a cut, 11 stayed `uncertain` and 18 had more than one place. At tolerance 1, it was 2 and 4.
5. **One wrong time inside a cut can stay matched.** With `"original":[601],"export":[461]`, 200–399 is cut, and the export has a recap at 200–259. One viewer puts 300 at 230, and all other answers are right. The map ends with that one second `matched`, in the middle of the cut. Should a lone second between two removed stretches go to a second viewer?
6. **A flashback that's located at the scene it repeats spoils both.** With 901 seconds in both, 560–619 repeats 60–119, and viewers give the earlier time. Both stay `uncertain` with an empty queue, and the export's 560–619 is `added`.
