# Reviews

## 2027-01-08, at 8a45767

**No bug found.** All of this was tried on the built server:
- 1,800 generated recuts, answered by four viewers side by side, with moved scenes, slips, wrong answers, reopened moments and changes of tolerance. The map, both conversions and random scene notes always agreed with each other. Where a finished map was well off the true recut, the case fitted one of README.md's limits.
- Extreme and malformed numbers, odd titles, Turkish names, one-second versions, strangers and viewers on editors' routes, and the admin demoting themselves.
- Repeated answers with and without a key, eight copies of one answer at once, four claims on one moment at once, and three kills under load. All 1,260 acknowledged answers were listed once. With its data file cut short, the server refused to start, and said why.
- 200 episodes at another frame rate, with 103,625 answers, and then filled to 100,000 moments. The map took about 0.1 s, and notes and claims about 0.02 s.

### For the owner to decide
README.md or NOTES.md allows each of these, but each could hurt an editor. Each pairing has one episode in each version, and tolerance 0 unless it says otherwise.

1. **One stranger can settle a map wrongly.** Anyone may sign up, and a second viewer is just a second account. Two accounts that said "missing" to everything got a whole two-hour episode marked `removed`. Deleting an account and joining again under the same name also confirms one's own answer. Even one account can finish a 601-second pairing, by finding 0, 300 and 600 at their own seconds. The editor's list names no viewer, and answers are discarded one moment at a time. Should viewers be approved, or an editor be able to discard one account's answers?
2. **A moved scene can be reported wrongly, though every answer is right and the queue is empty.** Should a map say which parts no viewer has looked at?
   - With `"original":[901],"export":[561]`, the export cuts 200–599, but plays 310–369 at its end. That note is `removed`, and the export's 501–560 is `added`.
   - With 601 seconds in both, the export swaps 50–149 and 150–249. The queue ends after three answers, and the note 60–140 is `matched` at 60–140. It really plays at 160–240.
3. **`added` can be taken back.** With 901 seconds in both, the export opens with the original's 580–639. After one answer (0 is at 60), the export's note 10–50 is `added`, with three questions still open. Once they're worked through, it's `matched` at 590–630. Should it be `uncertain` until the queue is empty?
4. **With a tolerance, a note across a cut can stay `uncertain` after the queue is empty.** With `"original":[601],"export":[551]` and tolerance 1, 100–149 is cut, and both 99 and 150 are confirmed at 99. The note 90–160 is `uncertain`, with the places 90–98 and 100–109, and nothing more is asked. The scene-note ticket expects such a note to be `trimmed`, with one place. With viewers who stayed within tolerance 2, of 120 notes across a cut, 11 stayed `uncertain` and 18 had more than one place. At tolerance 1, it was 2 and 4.
5. **One wrong time inside a cut can stay matched.** With `"original":[601],"export":[461]`, 200–399 is cut, and the export has a recap at 200–259. One viewer puts 300 at 230, and all other answers are right. The map ends with that one second `matched`, in the middle of the cut. Should a lone second between two removed stretches go to a second viewer?
6. **A flashback that's located at the scene it repeats spoils both.** With 901 seconds in both, 560–619 repeats 60–119, and viewers give the earlier time. Both stay `uncertain` with an empty queue, and the export's 560–619 is `added`.

## 2027-01-08, second review, at 8fe2b8d

### Bug
**A member whose name is an email address can't be made an editor.**
- **Input:** `POST /join` with `{"name":"ayse@example.com","password":"a long password"}` gives 200, and she can log in, claim and answer. The admin then sends `PUT /editors/ayse@example.com`.
- **Right answer:** 204, after which she can read a map. README.md says that anyone who joins is a viewer, and that this route appoints an editor. It rules out no kind of name.
- **What happened:** 404 `not_found`, as if she had no account, and her `GET /pairings/:id/map` still gets 403. It's the same with `%40`, with her id and after a restart. The names `ayse@dizi` and `ayse@` fail too, while `ayse.example.com` and `@ayse` work.

### Also tried, with no bug found
All of this was on the built server:
- One data folder taken through the builds 1c92244, 0ce3c0d, 6734cd1 and today's, with open claims and a kill at each step. No upgrade changed a map or a list of answers, and every queue could be finished.
- Claims in real time: across a kill, renewed, answered just before and just after 30 minutes, and taken over once expired.
- 800 small pairings with 120 random actions each, against a separate model of the rules. The standings, claims, order of the queue, hints, aligned times and both sides of the map all agreed with it.
- A season of 30 episodes recut into 70, with 360 cuts, which took 11,005 answers. Every second of the original was right, except the 93 in item 7 below.
- 16 callers who answered, reopened, changed the tolerance and deleted pairings at once, and 64 at once on a full pairing. None got a 5xx.
- A viewer who left with 3,000 claims, paging while pairings were deleted, and keys reused across viewers, routes and a dismissal.
- The data folder through a link (it works), opened by a second server (refused), and replaced while in use (writes get 503).

### For the owner to decide
These carry on from the list above, and all are at tolerance 0.

7. **A cut can cancel out against the export's credits and titles.** README.md allows this, but it came up by chance in the one season that was tried. With `"original":[900],"export":[420,480]`, 390–464 is cut, and the break has 30 seconds of credits and 45 of titles. The queue ends after four right answers, and the note 390–464 is `matched`, onto the credits and titles. Should viewers be asked wherever a match crosses the end of an export episode?
8. **A few seconds of credits can cost over a thousand answers.** With `"original":[7200,7200]`, only the first episode is exported. With `"export":[7200]`, the map takes 75 answers. With `[7230]`, which ends in 30 seconds of credits, it takes 1,563, as all of episode 2 is searched for a hidden scene. Should an editor be able to mark credits as added?
9. **Nobody can take a claim away from a viewer who keeps renewing it.** With 601 seconds in both, 0 and 600 are found, and Bob holds 300, so 1–599 is `uncertain`. After the admin reopens 300, claiming it still gets 409 `claimed`, and Bob can still renew. No route removes his account. Should an editor be able to end a claim?
10. **An admin's leaked password can't be changed.** After a restart with a new `ADMIN_PASSWORD`, the old one logs in and the new one gets 401, with no warning in the log. A new `ADMIN_NAME` adds a second admin, who gets 403 `outranked` on dismissing the first. Should there be a way to change a password?
11. **Names ignore case by English rules, so the wrong person can be appointed.** `ılgın` and `ilgın` both join. `PUT /editors/Ilgın`, which in Turkish is the first one's name, gives 204 and appoints the second. Should that route need the exact name?
12. **`DELETE /me` needs no password just after signing in.** With no body, it gives 204 and deletes the account. The code allows ten minutes for that on purpose, but README.md says "with `password`". Which is wanted?
