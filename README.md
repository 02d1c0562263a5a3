# Matching two episode cuts

Turkish dramas are often recut abroad into more and shorter episodes, which leaves a catalog's scene notes pointing to the wrong places. This HTTP service works out where each second of the original went. It asks viewers to find single moments in the export version, and narrows in on every cut. Catalog editors get a map that converts times and scene notes in both directions.

## Running it

Build the server and start it. It creates the admin's account on its first start.

    stet build
    ADMIN_NAME=admin ADMIN_PASSWORD='a long password' tmp/main

It listens on `HOST` and `PORT` (127.0.0.1:8080), and keeps its data in the folder `DATA` (data/). To serve it under a domain name, set `HOSTS` to that name, as in `HOSTS=cuts.example.com`. A request for any other domain gets 421.

In another shell, map the first five minutes of an episode:

    api=127.0.0.1:8080
    field() { sed "s/.*\"$1\":\"\([^\"]*\)\".*/\1/"; }
    editor="Authorization: Bearer $(curl -s $api/login --json '{"name":"admin","password":"a long password"}' | field token)"
    viewer="Authorization: Bearer $(curl -s $api/join --json '{"name":"ann","password":"another password"}' | field token)"

    # One original episode became two. These are their lengths in seconds.
    id=$(curl -s $api/pairings -H "$editor" --json '{"title":"Ezel","original":[7200],"export":[2700,2700]}' | field id)

    # Ann is asked about second 0, and finds it after 45 seconds of the export's titles.
    curl -s -X POST $api/pairings/$id/claim -H "$viewer"
    curl -s $api/pairings/$id/answers -H "$viewer" --json '{"original":{"episode":1,"second":0},"export":{"episode":1,"second":45}}'
    curl -s "$api/pairings/$id/to-export?episode=1&second=100" -H "$editor"
    # {"status":"uncertain"}

    # She finds second 300 just as much later, so everything between the two is matched.
    curl -s -X POST $api/pairings/$id/claim -H "$viewer"
    curl -s $api/pairings/$id/answers -H "$viewer" --json '{"original":{"episode":1,"second":300},"export":{"episode":1,"second":345}}'
    curl -s "$api/pairings/$id/to-export?episode=1&second=100" -H "$editor"
    # {"status":"matched","maps_to":{"episode":1,"second":145}}

    # Now a scene note from second 90 to second 160 can be moved.
    curl -s "$api/pairings/$id/to-export?episode=1&second=90&last=160" -H "$editor"
    # {"status":"matched","places":[{"episode":1,"first":135,"last":205}]}

Viewers go on claiming and answering until no question is left.

## How it works

A *pairing* is the two versions of a series or a season. A *moment* is a second of the original that has been asked about, and the first ones are samples five minutes apart. A viewer claims a moment, and says where it is in the export, or that it's missing.

An answer's *shift* is how much later the moment comes in the export than in the original, counting across episodes. Both of Ann's answers above have a shift of 45. The *gap* between two moments is matched if they have the same shift. If their shifts differ, or just one is missing, the gap is *unresolved*, and the service asks about its middle until no second is left in it. It does the same if they lie in different episodes of the export, since credits and titles can be just as long as a cut nearby. Such a break takes about eight answers.

The *neighbors* of a moment or a gap are the nearest found answers in use on each side. A moment's first answer is used at once if it falls between them. If it breaks their order, or is "missing", it's *held*: it's saved, but isn't used until a second viewer agrees. The later of those two answers is then the one in use.

People pause a little early or late, and each slip would look like a cut. So set a pairing's `tolerance` to the most that a viewer is usually off. Answers with nearly the same shift are then grouped into a *run*, and each gets an *aligned* time, which is its moment plus the run's shift. The map and the questions go by aligned times, which can move as answers come and go, or the tolerance changes.

[NOTES.md](NOTES.md) has the finer rules.

## Routes

Anyone who joins is a viewer. Editors can do what viewers can, and the admin is an editor too. A *position* is `{"episode":1,"second":0}`, with episodes from 1 and seconds from 0.

| Who | Route | What it does |
|-|-|-|
| Anyone | `GET /healthz` | Gives 200 while the server is up |
| Anyone | `POST /join`, `POST /login` | Takes `name` and `password`, and returns a `token` |
| Viewer | `POST /logout` | Ends the session |
| Viewer | `DELETE /me` | Takes `password`, and deletes the account. A wrong or missing one gets 403. With the right one, the only admin gets 409, and stays |
| Viewer | `GET /pairings`, `GET /pairings/:id` | Lists the pairings, or shows one, with their episodes and `tolerance` |
| Viewer | `GET /pairings/:id/questions` | Gives the `open` count and the queue, by `skip` and `limit` |
| Viewer | `POST /pairings/:id/claim` | Claims the next question for 30 minutes, or gives 204 if there's none for you |
| Viewer | `PUT /pairings/:id/claim` | Claims the question at the position in the body |
| Viewer | `DELETE /pairings/:id/claim` | Gives the claim up |
| Viewer | `POST /pairings/:id/answers` | Takes the claimed `original` position, and an `export` position or `"missing":true` |
| Editor | `POST /pairings`, `DELETE /pairings/:id` | Creates a pairing, whose `tolerance` is 0 unless it's given, or deletes it with its answers |
| Editor | `PUT /pairings/:id/tolerance` | Takes `{"tolerance":2}`, in whole seconds from 0 to 5 |
| Editor | `GET /pairings/:id/map` | Lists both versions as stretches, each with `episode`, `first`, `last`, `status`, and where `first` `maps_to`. None crosses an episode's end |
| Editor | `GET /pairings/:id/to-export`, `…/to-original` | Converts `?episode=&second=`, or with `&last=` moves a scene note |
| Editor | `GET /pairings/:id/moments` | Lists each moment's `original` position, `standing` and `answers`, and its `aligned` time if that differs |
| Editor | `POST /pairings/:id/questions` | Reopens the position in the body: it goes in the queue, and its answers are discarded |
| Admin | `PUT /editors/:name`, `DELETE /editors/:name` | Appoints or dismisses an editor, by the name exactly as they joined with it. Any other spelling gets 404 |

A page's `limit` is from 1 to 200, and is 50 unless it's given. For more pairings or moments, pass a page's `next` as `from`. A write may have an `Idempotency-Key` header, which makes it safe to repeat. An error is `{"error":CODE,"message":TEXT}`.

### Questions

A question's `reason` is `second_opinion`, `sample`, `cut` or `hidden_scene`, and the queue is in that order. The last looks for a kept scene between two missing moments.

Its `look_in` has the `first` and `last` position of the export to start looking in. A moved scene lies outside it, so viewers should look further before they say "missing". In this table, A is the aligned time of the earlier neighbor, and B is that of the later one.

| The neighbors | `look_in` |
|-|-|
| Have room between them | The seconds between A and B |
| *Meet*: B is A + 1, or B is at most A and A − B is less than four times the tolerance | From the lesser to the greater, with both included |
| Are out of order, and don't meet | The whole export |

With no neighbor on one side, it reaches to that end of the export, and is just that one second if the other neighbor is there.

### Answers

A moment's `standing` is `asked` (unanswered), `accepted` (in use), `disputed` (held) or `confirmed` (two viewers agree). Its `answers` are all those since it was last reopened, oldest first. Each is `{"found":POSITION}` or `"missing"`, and names no viewer. If one is in use, it's the last.

### Times and scene notes

A time's `status` is `matched`, `removed` (only in the original), `added` (only in the export, such as a recap) or `uncertain`. Unanswered and held moments, the gaps beside them and unresolved gaps are uncertain. So is their `look_in` in the export, except where something else is matched there.

A scene note runs from `second` to `last` of one episode, with both included. Its reply has `places` instead of `maps_to`, and one of these statuses.

| `status` | When | `places` |
|-|-|-|
| `matched` | The whole note is in the other version | One or more |
| `trimmed` | A part of it is, and the rest is removed or added, so its text needs shortening | One or more |
| `removed`, `added` | All of it was cut, or only the export has it | Empty |
| `uncertain` | Any of its seconds is uncertain | Just what's matched so far |

A `last` that's before `second`, or is empty or not a whole number, gets 400. One past the episode's end gets 400 with `no_such_time`.

## Limits

A version has 1 to 200 episodes of up to 6 hours, a title up to 200 characters, and a pairing up to 100,000 moments. A live claim on a new moment counts as one of those. Split a longer series into seasons.

The map can differ from the real export:
- **Samples can miss an edit.** That goes for edits in one export episode that cancel out exactly between two samples, a kept scene of under 10 seconds inside a removed stretch, and a scene that was moved out of one.
- **A wrong time that keeps the order can stand on one viewer's word.** Later answers put most wrong times right, but one inside a cut can stay matched, and get a kept scene nearby marked as removed.
- **An `added` second can still become matched,** if a moved scene is found there later.
- **A recap or a flashback** that's located at the scene that it repeats leaves both uncertain, until an editor reopens it.
- **An edit of up to four times the tolerance can hide,** if the slips on its two sides point towards each other, and a kept scene that's missed can be that much longer. An edit of up to twice the tolerance can hide even if nobody slips.
- **With a tolerance, a cut's edge can keep a few uncertain or added seconds,** as where two runs overlap in the export.

Some maps take a lot of work:
- **A map with a cut in it takes at least two viewers,** since each "missing" needs a second one.
- **Another frame rate** (24 against 25) looks like a cut every 25 seconds, or every few minutes with a tolerance.
- **Credits beside a long removed stretch can have all of it searched,** since they leave room for a hidden scene. Thirty seconds of credits beside a dropped two-hour episode take about 1,500 more answers.

Accounts are taken on trust:
- **A second viewer means a second account,** and anyone may sign up. So one person can confirm their own answer. An editor may be a second viewer too, though they can read the held answer first.
- **Nobody can end a claim that its viewer keeps renewing,** short of deleting the pairing. Its moment stays unanswered meanwhile, even if an editor reopens it.
- **Nobody checks an email address that's used as a name.** Before you appoint `ayse@example.com`, ask Ayşe whether that account is hers.
- **No route lists the editors,** so keep your own list of whom you appoint.
- **An admin's password can't be changed,** and a new `ADMIN_PASSWORD` is ignored. If it has leaked, restart with a new password and an `ADMIN_NAME` that nobody has had. Then send `DELETE /me` as the old admin, which ends all of its sessions. The pairings stay, and so do the editors, including any that were appointed with the leaked password.

## What's proved, and what's only tested

The proofs show that the map follows from the viewers' answers, and not that those are right. They trust the store library, and don't rule out a request that ends with a 500.

These are proved for any answers and any tolerance:
- A matched time converts there and back to the same second. The listed map and a scene note say just what converting each of their seconds does.
- The map matches, removes and adds just what the aligned answers imply, and puts no moment more than the tolerance away from its answer in use. A time in an unresolved gap of the original is uncertain.
- Every unanswered or held moment has a question, every unresolved gap has one in it or at an end, and nothing that's settled has one. Each `look_in` is as described above.
- A new answer that's "missing" or out of order is held until a different viewer agrees. What a held or outvoted answer says affects neither the map nor the queue.

These are proved for every route:
- Only a claim's holder answers it, and nobody takes over a live claim. A moment keeps its answers in order, and only an editor discards them or changes a pairing.
- An account is only removed after a password has been accepted. That it's the account's own is only tested.
- A pairing always has room for its claims' answers, nobody answers a held moment twice, and neighbors that are out of order have both been confirmed once nothing between them is open. These three proofs start from an empty store, so they don't cover data that an older build saved.

The rest is only tested:
- That the search ends with the true map, on generated recuts, and on a few with moved scenes or careless viewers.
- That runs even out slips, which moments are sampled, the order of the queue, and who is given which question.
- That each route passes its request to the proved code and sends the result, and who may sign in and call it.
- That viewers can act at the same time, that answers survive crashes and disk faults, and that an older build's data still reads.

`stet prove` checks the proofs, and `stet test --scripts` runs the tests.
