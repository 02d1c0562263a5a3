// Viewers work through the whole queue for a recut that the test knows, and the map that comes out
// is compared with that recut, second by second.
import random
import ./examples { asked, survey_of }
import ./mark { Answer, Mark, Report, Tolerance }
import ./questions { Question }
import ./ruling
import ./stretches
import ./survey { Survey, samples }
import ./time_map
import ./version { EpisodeLength, Second, Version }

type KeptLength = Int where 10 <= it <= 400
type CutLength = Int where 1 <= it <= 400
type AddedLength = Int where 3 <= it <= 90
type Scene = kept(KeptLength) | cut(CutLength) | added(AddedLength) | next_episode

// `truth` has the right answer for each second of the original.
data Recut { truth: List<Answer>, export_length: Second, breaks: List<Second> = [] }

fn recut_of(scenes: [Scene]) -> Recut {
  var truth = List<Answer>(), export_length = 0, breaks = List<Second>()
  for scene in scenes {
    match scene {
      :kept(length) => {
        for i in 0..length { truth.push(:found(export_length + i)) }
        export_length += length
      }
      :cut(length) => truth.grow_by(length, :missing)
      :added(length) => export_length += length
      :next_episode => breaks.push(export_length)
    }
  }

  Recut { truth, export_length, breaks }
}

// An episode with nothing in it is left out.
fn Recut.export(self) -> Version {
  edges = [Second(0)] + @breaks + [@export_length]
  lengths = List.filled_by(edges.size - 1, i => edges[i + 1] - edges[i])
  Version { episodes: lengths.filter_map(length => EpisodeLength.of(length)) }
}

// Whether cuts and additions cancel out exactly within one of the export's episodes, which sampling
// can't be sure to see (README.md).
fn has_even_swap(scenes: [Scene]) -> Bool {
  var episode = 1, shift = 0, shifts = List<(Int, Int)>()
  for i, scene in scenes {
    match scene {
      :kept(_) => if i == 0 or scenes[i - 1] is not :kept(_) { shifts.push((episode, shift)) }
      :cut(length) => shift -= length
      :added(length) => shift += length
      :next_episode => episode += 1
    }
  }

  Set.of(shifts).size < shifts.size
}

fn save(edit marks: List<Mark>, at: Second, ruled: ruling.Ruling) {
  for changed in ruled.doubted + [Mark { at, standing: ruled.standing }] {
    marks.retain(mark => mark.at != changed.at)
    marks.insert(marks.partition_point(mark => mark.at < changed.at), changed)
  }
}

// A question that was answered, and the nearest moments on each side that had been found by then.
data Asked { question: Question, before: Second?, after: Second? }

fn with_neighbors(question: Question, marks: [Mark]) -> Asked {
  found = marks.filter(mark => mark.standing.found() is not none).map(mark => mark.at)
  Asked {
    question,
    before: found.last_where(at => at < question.at),
    after: found.first_where(at => at > question.at),
  }
}

// The survey is aligned.
data Outcome { survey: Survey, history: List<Asked> }

// A question as Ann meets it: how many answers came before, its second, and what a careful viewer
// would say.
data Turn { number: Int, at: Second, careful: Answer }

fn take_care(turn: Turn) -> Answer { turn.careful }

// Answers one of the first few questions, as viewers who work side by side would, until none is
// left. A careful viewer is right, but pauses up to `tolerance` seconds early or late. Ann answers
// first, with whatever `ann_says`, and the others are careful.
fn work_through(
  recut: Recut,
  seed: u64,
  tolerance: Tolerance = 0,
  ann_says: fn(Turn) -> Answer = take_care,
) -> Outcome {
  opening = samples(Version { episodes: [recut.truth.size] })
  var marks = opening.map(at => asked(at)), rng = random.new(seed)
  var history = List<Asked>()
  for number in 0..10_000 {
    survey = Survey(marks, recut.export(), tolerance)
    aligned = survey.aligned()
    queue = questions.of(aligned)
    if queue.is_empty() { return Outcome { survey: aligned, history } }

    question = queue[rng.below(min(queue.size, 3))]
    history.push(with_neighbors(question, marks))
    at = question.at
    viewer = ["ann", "bo", "cem"].first_where(name => not survey.standing_at(at).has_heard(name))
      else panic("two of three viewers are right, so they agree")

    var answer = recut.truth[at]
    if tolerance > 0 and recut.truth[at] is :found(second) {
      paused = second + rng.below(2 * tolerance + 1) - tolerance
      answer = :found(paused.clamp(0, recut.export_length - 1))
    }

    if viewer == "ann" { answer = ann_says(Turn { number, at, careful: answer }) }
    save(edit marks, at, ruling.on(survey, at, Report { viewer, answer }))
  }

  panic("the queue never emptied")
}

fn expect_exact_map(recut: Recut, survey: Survey) {
  map = time_map.of(survey)
  var back = List.filled(recut.export_length, time_map.Conversion.added)
  for at, answer in recut.truth {
    match answer {
      :found(second) => {
        expect map.to_export(at) == :matched(second)
        back[second] = :matched(at)
      }
      :missing => expect map.to_export(at) == :removed
    }
  }

  for second, expected in back { expect map.to_original(second) == expected }
}

type FewScenes = List<Scene> where it.size <= 10

test "careful viewers find every cut to the second" (scenes: FewScenes, seed: u64) {
  recut = recut_of(scenes)
  if recut.truth.is_empty() or recut.export_length == 0 or has_even_swap(scenes) { return }
  expect_exact_map(recut, work_through(recut, seed).survey)
}

test "a cut that's as long as the credits and titles of a break is found, on either side of it" (
  scenes: FewScenes,
  kept: [KeptLength; 3],
  credits: AddedLength,
  titles: AddedLength,
  seed: u64,
) {
  cut: List<Scene> = [:cut(Int(credits) + titles)]
  pause: List<Scene> = [:added(credits), :next_episode, :added(titles)]
  between: List<Scene> = [:kept(kept[1])]
  edits = each(cut + pause, cut + between + pause, pause + between + cut)
  all = scenes + [:kept(kept[0])] + edits + [Scene.kept(kept[2])]
  if has_even_swap(all) { return }

  recut = recut_of(all)
  expect_exact_map(recut, work_through(recut, seed).survey)
}

test "a kept scene is found between two cuts that both have a sample" {
  recut = recut_of([:kept(250), :cut(100), :kept(10), :cut(260), :kept(200)])
  expect_exact_map(recut, work_through(recut, 1).survey)
}

test "one cut in a two-hour episode takes its 25 samples and about 20 more moments" {
  half = List.filled(10, Scene.kept(350))
  recut = recut_of(half + [:cut(200)] + half)
  outcome = work_through(recut, 1)
  expect_exact_map(recut, outcome.survey)
  marks = outcome.survey.marks
  expect marks.size <= 50

  // Only the missing ones are answered twice.
  expect outcome.history.size == marks.size + marks.count(mark => recut.truth[mark.at] is :missing)
}

test "a moved scene is matched where the export has it" (seed: u64) {
  truth = List.filled_by(900, at => Answer.found(match at {
    200..=349 => at + 350
    350..=699 => at - 150
    else => at
  }))

  recut = Recut { truth, export_length: 900 }
  expect_exact_map(recut, work_through(recut, seed).survey)
}

type Slip = Int where -200 <= it <= 200

test "a careless viewer's wrong times are all put right" (slips: List<Slip>, seed: u64) {
  recut = recut_of([:kept(350), :cut(120), :kept(400), :cut(7), :kept(300)])
  outcome = work_through(recut, seed, ann_says: turn => {
    :found(second) = turn.careful else return turn.careful
    slip = slips.get(turn.number) else return turn.careful
    :found((Int(second) + slip).floor_mod(recut.export_length))
  })

  expect_exact_map(recut, outcome.survey)
}

// Puts a moment that was cut at its own second of the export.
fn overlook_cuts(turn: Turn) -> Answer {
  if turn.careful is :missing { :found(turn.at) } else { turn.careful }
}

test "times that a viewer gave for a scene that was cut are all put right" (seed: u64) {
  recut = recut_of([:kept(350), :cut(38), :kept(400)])
  expect_exact_map(recut, work_through(recut, seed, ann_says: overlook_cuts).survey)
}

test "a viewer who overlooks a cut of any length is put right" (length: CutLength, seed: u64) {
  recut = recut_of([:kept(350), :cut(length), :kept(400)])
  expect_exact_map(recut, work_through(recut, seed, ann_says: overlook_cuts).survey)
}

test "a viewer who misses scenes gets none of them removed" (scenes: FewScenes, seed: u64) {
  recut = recut_of(scenes)
  if recut.truth.is_empty() or recut.export_length == 0 or has_even_swap(scenes) { return }

  // She says that half of her moments are missing. Her seed isn't the one that picks the questions.
  var coin = random.new(~seed)
  outcome = work_through(recut, seed, ann_says: turn => {
    if coin.below(2) == 0 { :missing } else { turn.careful }
  })

  expect_exact_map(recut, outcome.survey)
}

// A 130-minute episode with 12 cuts.
fn long_episode() -> Recut {
  var scenes = List<Scene>()
  for i in 0..12 {
    scenes += [:kept(250), :kept(150 + 20 * i), :cut(30 + 13 * i)]
  }

  recut_of(scenes + [:kept(231), :kept(231)])
}

test "viewers who are a second off finish a long episode in about 350 answers" {
  recut = long_episode()
  (original, export) =
    (Version { episodes: [recut.truth.size] }, Version { episodes: [recut.export_length] })

  var answers = 0
  for seed in 0..10 {
    outcome = work_through(recut, u64(seed), tolerance: 1)
    answers += outcome.history.size
    all = stretches.of_original(time_map.of(outcome.survey), original, export)
    expect all.count(it => it.conversion is :matched(_)) == 13
    expect all.filter(it => it.conversion is :uncertain).sum(it => it.span.length()) <= 4
  }

  expect answers <= 10 * 350
}

// A viewer can be off by the tolerance, and the map can be that far from the viewer.
test "viewers who are within the tolerance find every cut, and only its edges stay uncertain" (
  tolerance: Tolerance,
  seed: u64,
) {
  // The second cut is the shortest that slips on both sides of it can't hide.
  error = 2 * Int(tolerance)
  recut = recut_of([:kept(350), :cut(120), :kept(400), :cut(2 * error + 1), :kept(300)])
  map = time_map.of(work_through(recut, seed, tolerance: tolerance).survey)
  for at, answer in recut.truth {
    match (answer, map.to_export(at)) {
      (:found(truth), :matched(second)) => {
        expect (second - truth).abs() <= error and map.to_original(second) == :matched(at)
      }
      (:found(_), :uncertain) => expect recut.truth[at - 2 * error..=at + 2 * error].has(:missing)
      (_, conversion) => expect answer is :missing and conversion is :removed
    }
  }
}

// Where the export really has a neighbor, or else `edge` if there's no such neighbor.
fn true_time(recut: Recut, neighbor: Second?, edge: Int) -> Int {
  at = neighbor else return edge
  :found(second) = recut.truth[at] else panic("only a moment that was kept is found")
  second
}

test "viewers who are within the tolerance are always told where to look, near the neighbors" (
  scenes: FewScenes,
  tolerance: Tolerance,
  seed: u64,
) {
  recut = recut_of(scenes)
  if recut.truth.is_empty() or recut.export_length == 0 { return }

  error = 2 * Int(tolerance)
  for it in work_through(recut, seed, tolerance: tolerance).history {
    look_in = it.question.look_in
    expect 0 <= look_in.start < look_in.end <= recut.export_length
    expect look_in.start >= true_time(recut, it.before, 0) - error
    expect look_in.end - 1 <= true_time(recut, it.after, recut.export_length - 1) + error
  }
}

test "viewers who are within the tolerance only look for a scene where one could hide" (
  scenes: FewScenes,
  tolerance: Tolerance,
  seed: u64,
) {
  recut = recut_of(scenes)
  if recut.truth.is_empty() or recut.export_length == 0 { return }

  error = 2 * Int(tolerance)
  for it in work_through(recut, seed, tolerance: tolerance).history {
    room = true_time(recut, it.after, recut.export_length) - true_time(recut, it.before, -1) - 1
    if it.question.reason is :hidden_scene { expect room + 2 * error >= 10 }
  }
}

type ExportSecond = Int where 0 <= it < 1000

// Here she may even answer a held moment again, which the routes refuse.
test "whatever one viewer alone says, no second is removed" (
  answers: List<ExportSecond?>,
  seed: u64,
) {
  var marks = samples(Version { episodes: [901] }).map(at => asked(at)), rng = random.new(seed)
  for export in answers {
    survey = survey_of(marks)
    question = rng.choice(questions.of(survey)) else break
    answer = if export is some(second) { Answer.found(second) } else { Answer.missing }
    save(edit marks, question.at, ruling.on(survey, question.at, Report { viewer: "ann", answer }))
  }

  map = time_map.of(survey_of(marks))
  for at in 0..901 { expect map.to_export(at) is not :removed }
}
