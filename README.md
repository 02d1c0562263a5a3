# Matching two episode cuts

An HTTP service that maps the long original episodes of a series onto their shorter export version. Viewers claim a moment of the original and say where it is in the export, or that it's missing. Where neighboring answers imply different shifts, or lie in different episodes of the export, the service asks about the second halfway between them, until each cut is found. Catalog editors get a two-way time map.

## Running it

    stet build
    ADMIN_NAME=admin ADMIN_PASSWORD='a long password' tmp/main

It listens on `HOST` and `PORT` (127.0.0.1:8080), and keeps its data in the folder `DATA` (data/). In another shell:

    api=127.0.0.1:8080
    field() { sed "s/.*\"$1\":\"\([^\"]*\)\".*/\1/"; }
    editor="Authorization: Bearer $(curl -s $api/login --json '{"name":"admin","password":"a long password"}' | field token)"
    viewer="Authorization: Bearer $(curl -s $api/join --json '{"name":"ann","password":"another password"}' | field token)"

    # One original episode became two. These are their lengths in seconds.
    id=$(curl -s $api/pairings -H "$editor" --json '{"title":"Ezel","original":[7200],"export":[2700,2700]}' | field id)

    # The first question is second 0 of episode 1, and Ann finds it after the export's titles.
    curl -s -X POST $api/pairings/$id/claim -H "$viewer"
    curl -s $api/pairings/$id/answers -H "$viewer" --json '{"original":{"episode":1,"second":0},"export":{"episode":1,"second":45}}'

    curl -s "$api/pairings/$id/to-original?episode=1&second=45" -H "$editor"
    # {"status":"matched","maps_to":{"episode":1,"second":0}}
    curl -s "$api/pairings/$id/to-export?episode=1&second=100" -H "$editor"
    # {"status":"uncertain"}

    # Ann finds second 300 with the same shift, so a scene note from 90 to 160 can be moved.
    curl -s -X POST $api/pairings/$id/claim -H "$viewer"
    curl -s $api/pairings/$id/answers -H "$viewer" --json '{"original":{"episode":1,"second":300},"export":{"episode":1,"second":345}}'
    curl -s "$api/pairings/$id/to-export?episode=1&second=90&last=160" -H "$editor"
    # {"status":"matched","places":[{"episode":1,"first":135,"last":205}]}

## Routes

A *pairing* is the two versions of a series or a season. A *position* is `{"episode":1,"second":0}`, with episodes from 1 and seconds from 0. Anyone who joins is a viewer. Editors can do what viewers can, and the admin is an editor too.

| Who | Route | What it does |
|-|-|-|
| Anyone | `POST /join`, `POST /login` | Takes `name` and `password`, and returns a `token` |
| Viewer | `POST /logout`, `DELETE /me` | Ends the session, or with `password` the account. A wrong or missing one gets 403. After that, the only admin gets 409, and stays |
| Viewer | `GET /pairings`, `GET /pairings/:id` | Lists the pairings, or shows one |
| Viewer | `GET /pairings/:id/questions` | The `open` count and the queue, by `skip` and `limit` |
| Viewer | `POST /pairings/:id/claim` | Claims the next question for 30 minutes, or gives 204 if there's none for you |
| Viewer | `PUT /pairings/:id/claim` | Claims the question at the position in the body |
| Viewer | `DELETE /pairings/:id/claim` | Gives the claim up |
| Viewer | `POST /pairings/:id/answers` | Takes the claimed `original` position, and an `export` position or `"missing":true` |
| Editor | `POST /pairings`, `DELETE /pairings/:id` | Creates a pairing, which may have a `tolerance`, or deletes it with its answers |
| Editor | `PUT /pairings/:id/tolerance` | Takes `{"tolerance":2}`, in whole seconds from 0 to 5 |
| Editor | `GET /pairings/:id/map` | Both versions as stretches, each with `episode`, `first`, `last`, `status`, and where `first` `maps_to` |
| Editor | `GET /pairings/:id/to-export`, `…/to-original` | Converts `?episode=&second=`, or with `&last=` [moves a scene note](#moving-a-scene-note) |
| Editor | `GET /pairings/:id/moments` | Each moment's `original` position, `standing`, `answers` and any `aligned` time |
| Editor | `POST /pairings/:id/questions` | Puts the position in the body in the queue, and discards its answers |
| Admin | `PUT /editors/:name`, `DELETE /editors/:name` | Appoints or dismisses an editor. It takes the name exactly as its member joined with it, capitals included, and any other spelling gets 404 |

Pairings and moments come in pages of `limit`: pass a page's `next` as `from`. A write may have an `Idempotency-Key` header. An error is `{"error":CODE,"message":TEXT}`.

- A question's `reason` is `second_opinion`, `sample`, `cut` or `hidden_scene`, and the queue is in that order. Every question has a `look_in`, with the `first` and `last` position of the export to [start looking in](#where-to-look). It's only a start: a moved scene lies outside it, so viewers should look further before they say "missing".
- An answer's `standing` is `accepted` (in use), `disputed` (waiting for another viewer) or `confirmed` (two viewers agree, and it's in use). A moment's first answer is `disputed` if it's "missing", or breaks the order of its neighbors.
- A moment's `answers` lists every answer that was acknowledged for it since an editor last reopened it, once each and oldest first, whatever its standing. Each is `{"found":POSITION}` or `"missing"`, and names no viewer, so equal answers from two viewers are two entries. In a `confirmed` moment, the last entry is the one in use. If the answer in use has an aligned time that differs from it, the moment also has that position as `aligned`.
- A time's `status` is `matched`, `removed` (only in the original), `added` (only in the export, such as a recap) or `uncertain`.

### Moving a scene note

With `last`, a conversion moves the note that runs from `second` to `last` of that episode, with both included. The reply has `places` instead of `maps_to`. Say that the export opens with 30 seconds of titles, and cuts seconds 100 to 149:

    GET /pairings/:id/to-export?episode=1&second=90&last=160
    {"status":"trimmed","places":[{"episode":1,"first":120,"last":140}]}

`places` has the seconds that the note's own seconds convert to, in the note's order. A place that picks up on the very next second after the one before it, in the same episode, is joined to it. No place crosses an episode's end.

| `status` | When | `places` |
|-|-|-|
| `matched` | The whole note is in the other version | One or more |
| `trimmed` | A part of it is, and the rest is removed or added, so its text needs shortening | One or more |
| `removed`, `added` | All of it was cut, or only the export has it | Empty |
| `uncertain` | Any of its seconds is uncertain, whatever the others are | Just what's matched so far, which may be nothing |

A `last` that's before `second`, or is empty or not a whole number, gets 400. One past the episode's end gets 400 with `no_such_time`.

### Viewers who are a second off

People pause a little early or late, and each slip would look like a cut. So **set a pairing's `tolerance` to the most that a viewer is usually off.** It's 0 unless it's given, and every reply that shows a pairing has it. An editor can change it at any time, and the map and the queue follow at once.

Found answers with nearly the same shift are grouped into *runs*. An answer's *aligned* time is its moment plus its run's shift, and can move as other answers come and go. The map, the conversions and the questions go by aligned times.

### Breaks between the export's episodes

One episode's credits and the next one's titles can be just as long as a cut nearby. So a gap between two found answers is unresolved if their aligned times lie in different episodes of the export, even if their shifts are equal. Like a gap between different shifts, it's `uncertain`, and gets a `cut` question at its middle until no second is left in it. A break with no edit at it takes about eight answers.

### Where to look

The *neighbors* of a moment or a gap are the nearest found answers in use on each side. Call the aligned time of the one before it A, and of the one after it B, counting across episodes. They *meet* if B is A + 1. They also meet if B is at most A, and A − B is less than four times the tolerance, since slips alone can do that.

| The neighbors | `look_in` |
|-|-|
| Have room between them | The seconds between A and B |
| Meet | From the lesser of A and B to the greater, with both included |
| Are out of order, and don't meet | The whole export |

That goes for every reason, in the list of questions and in the reply to a claim. If nothing was found before a moment, `look_in` starts at the export's first second, and is just that second if B is there. Likewise it ends at the last second if nothing was found after it, and is just that one if A is there.

- Where the neighbors meet, the export has no room for a hidden scene. So a stretch between two missing answers is `removed`, and isn't searched.
- An unresolved gap is `uncertain` in the original, even if its neighbors meet. In the export, it makes no second uncertain outside its `look_in`.

[NOTES.md](NOTES.md) has the finer rules.

## Limits

- **An edit of up to four times the tolerance can hide,** if the slips on its two sides point towards each other. One of up to twice the tolerance can go unnoticed even if nobody slips.
- **With a tolerance, a cut's edge can keep a few uncertain or added seconds.** Where two runs overlap in the export, those seconds are uncertain in both versions.
- **The tolerance doesn't handle another frame rate.** An export that runs at another speed (24 against 25 frames) looks like a cut every 25 seconds, or every few minutes with a tolerance.
- **Finishing a map with a cut in it takes at least two viewers,** since each "missing" needs a second one.
- **A second viewer means a second account,** and anyone may sign up. So one person with two accounts can confirm their own answer.
- **Nobody checks that an email address belongs to the member who took it as a name.** So before you appoint `ayse@example.com`, ask Ayşe whether that account is hers.
- **An admin's password can't be changed.** After a restart with a new `ADMIN_PASSWORD`, the old one still logs in, and the new one gets 401. If it has leaked, restart with a new `ADMIN_NAME`, one that nobody has had, and a new password. Then log in as the old admin, and send `DELETE /me` with the old password. That ends all of its sessions. The pairings stay, and so do the editors, including any that were appointed with the leaked password.
- **An editor may be a second viewer,** though they can read the held answer first.
- **A wrong time that keeps the order can stand on one viewer's word.** Later answers put most wrong times right, but not all. One inside a cut can stay matched, and get a kept scene nearby marked as removed.
- **Samples are five minutes apart,** and equal shifts on both sides of a gap count as a match within one episode of the export. So the search can miss edits in one such episode that cancel out exactly between two samples, a kept scene of under 10 seconds inside a removed stretch, and a scene that was moved out of one. Slips can hide a kept scene that's longer by up to four times the tolerance.
- **Credits beside a long removed stretch can have all of that stretch searched,** since they leave room in the export for a hidden scene. Thirty seconds of credits beside a dropped two-hour episode take about 1,500 more answers.
- **Nobody can end a claim that its viewer keeps renewing,** short of deleting the pairing. Its moment stays unanswered meanwhile, even if an editor reopens it.
- **A recap or a flashback** that's located at the scene that it repeats leaves both uncertain, until an editor reopens it.
- **A version has 1 to 200 episodes of up to 6 hours, a title up to 200 characters, and a pairing up to 100,000 moments.** A live claim on a new moment counts as one of those. Split a longer series into seasons.

## What's proved, and what's tested

The proofs show that the map follows from the viewers' answers. It can still differ from the real export, as [Limits](#limits) says. They're about calls that return, so they don't rule out a request that ends with a 500. Those that involve saved data take the store library's word for what its tables do.

**The tolerance,** proved for any set of answers:
- The map never puts a moment more than the tolerance away from its answer in use.
- Aligning changes only the times in use, and at 0 it changes nothing.
- A run's shift is within the tolerance of each of its answers, and keeps them inside the export. A run ends only at a "missing", or at an answer that would leave no such shift, and never goes past either.

That slips really are evened out is only tested, against a slow model: where each run starts, which shift it takes, and that all of its answers get that shift.

**The map,** proved for any set of answers and any tolerance. Here an answer's time and shift are its aligned ones:
- A matched position converts there and back to the same episode and second, starting from either version.
- A second is matched just where it was found, or where equal shifts on both sides of it put it, if those two answers lie in one episode of the export. It isn't if that puts two seconds of the original on one of the export.
- If one second of the original is matched to an export episode's last second, and the next to the following episode's first, both have found answers in use.
- A second is removed just if it was answered as missing, or lies between two missing answers in a row with no room for a 10-second scene. There's no room if under 10 seconds lie between those two in the original, or between their neighbors in the export, or if the neighbors meet.
- A second of the export is added just if no second of the original is put on it, and it isn't in an unresolved part's `look_in`. So it can still become matched, if a moved scene is found there later.
- The original is uncertain at an unanswered or held moment, and in every unresolved gap: beside such a moment, between answers that differ (in their shifts, or because just one is missing), between answers in different episodes of the export, or between missing answers that could hide a scene.
- The export is uncertain in the [`look_in`](#where-to-look) of each such moment or gap, except where another part of the original is matched, such as a moved scene, or neighbors that meet. If all the aligned times are in order, every second between the two neighbors is uncertain. Aligned times can cross at the end of a run even if the given ones don't.
- The listed map has every position of both versions, and says of each just what converting it does. No stretch crosses an episode's end.

**Scene notes,** proved for any set of answers and any tolerance, in both directions:
- A note's places have just the seconds that its own seconds convert to, one at a time, and in the note's order. Each of those converts back into the note.
- No place is empty or crosses an episode's end, and none picks up on the very next second after the one before it in the same episode.
- A note's status is as [Moving a scene note](#moving-a-scene-note) says. So one that has an uncertain second, as in an unresolved gap of the original, is `uncertain`.
- A note is refused just if its pairing or one of its ends doesn't exist, or it ends before it starts. Reading `last` from the query, and which error a note gets, are only tested.

**The queue and the answers,** proved for any set of answers and any tolerance:
- Every unanswered moment is asked about, and every held one goes to a second viewer. Two answers in a row have a question between them if their aligned shifts differ, their aligned times lie in different episodes of the export, or just one is "missing", unless no second is left there. Every other unresolved gap has one in it or at an end, and nothing that's settled is asked about.
- Each question's `look_in` is as [Where to look](#where-to-look) says, in the queue and when a claim is renewed. If the answers are inside the export, it has a second or more, and none outside the export.
- If a question's two neighbors are in order as they were given, its `look_in` reaches at most the tolerance beyond their given times.
- An answer that's "missing", or breaks the order of its neighbors, is held, unless a different viewer has given the same answer or a time within the tolerance of it, and then it's used. A moment's first answer is used at once if it's a time that keeps the order.
- A confirmed answer sends a neighbor that it leaves out of order to a second viewer, if only one viewer gave it. That's a neighbor that it crosses, or for a "missing", two that cross each other. No other moment loses or gains an answer. That no further answer is sent back is proved of the decision, and only tested of saving it.
- A valid answer from a live claim's holder is taken, and added once, as it was sent, to the end of its moment's answers. Any other is refused. Sign-in and the disk can still refuse a valid one, and so can a full pairing if an older build gave the claim. If a moment has an answer in use, it's the last in the list.
- What the outvoted and held answers say makes no difference to the map, or to the questions and their order and hints.

**Saved data,** proved for every route and job, and also checked on every write:
- Only an editor changes a pairing, or discards a moment's answers. Otherwise a moment keeps its answers in order, and gains one at a time.
- A write that changes a pairing's tolerance changes no answer, standing or claim.
- Nobody makes a claim for another viewer, or ends their live claim, except by deleting the pairing. Only a claim's holder answers it, and in their own name.
- An answer that's "missing" or out of order isn't saved as in use without a second viewer. This doesn't cover a "missing" that an older build had already accepted.
- A pairing's moments and its claims on new ones come to at most 100,000, so there's always room for a claim's answer. This proof starts from an empty store. A claim that an older build gave in a full pairing isn't renewed, and its answer is refused, which is only tested.
- Nobody answers a held moment twice. This proof starts from an empty store, so for data that an older build saved there's just the check.

Proved for every route and job, but not checked: neighbors that are out of order have both been confirmed, unless a moment between them is still unanswered or held. This proof starts from an empty store too, so it doesn't cover data that an older build saved.

**Accounts,** proved for every route and job: an account is only removed by a request in which the members library has accepted a password. That this is the sent password and the account's own is only tested.

Only tested:
- That each route passes its request to the proved function and sends the result, and how it's written as JSON. Also sign-in, who may call which route, that the only admin can't leave, and replacing an admin.
- That an editor is appointed and dismissed by just their exact name, on generated names that include email addresses.
- That the search ends with the true map, on generated recuts into several episodes with careful viewers, even where a cut is just as long as a break's credits and titles, and with one who often says "missing" by mistake. A moved scene, a viewer who gives wrong times and one who overlooks a cut are each tried on one simple recut.
- That viewers who are a second off finish a 130-minute episode with 12 cuts in at most 350 answers on average. At each tolerance, viewers who stay within it are tried on one simple recut.
- That viewers who stay within the tolerance, on generated recuts with no moved scene, are never sent more than twice the tolerance beyond where a question's neighbors really are, or after a hidden scene that couldn't fit even allowing for slips.
- That the questions are made from the aligned times, that a moment's `aligned` is right, and that setting the tolerance back gives the same map and queue.
- Which moments are sampled, the order of the queue, that a viewer who asks is given a free question if there's room for it, and that one who renews a claim keeps it.
- That the listed stretches are in order, don't overlap, and are as long as they can be.
- That no reply to a viewer gives an answer away while it's held. An editor can read it, and one that was in use earlier may have shown in a `look_in` then.
- That the editor's list shows just the acknowledged answers, that moments saved in the first stored format still read, that an older pairing has a tolerance of 0, and that a "missing" that an older build accepted is still used.
- Viewers who act at the same time, and that answers survive crashes and disk faults.
