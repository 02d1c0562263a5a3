// Proves what converting a second returns, in terms of the answers that the map was made from.
import ../implied
import ../mark { Mark }
import ../survey { Survey }
import ../time_map
import ../version { Second }

// A second is matched, removed or added just when the answers imply that.
pub proof fn converts_as_implied(survey: Survey, second: Int, there: Int) {
  spec is_match = implied.matches(survey, second, there)
  claim (time_map.of(survey).to_export(second) == :matched(there)) == is_match
  claim (time_map.of(survey).to_original(there) == :matched(second)) == is_match
  claim (time_map.of(survey).to_export(second) is :removed) == implied.removes(survey, second)
  claim if 0 <= there < survey.export_length {
    (time_map.of(survey).to_original(there) is :added) == implied.adds(survey, there)
  }
}

// The map never puts a moment more than the tolerance away from its answer in use.
pub proof fn stays_near_answer(survey: Survey, i: Int, given: Second, there: Int) {
  require 0 <= i < survey.marks.size, survey.marks[i].standing.found() == given
  claim if survey.aligned() returns aligned and time_map.of(aligned) returns map {
    at = survey.marks[i].at
    if map.to_export(at) == :matched(there) or map.to_original(there) == :matched(at) {
      given - survey.tolerance <= there <= given + survey.tolerance
    }
  }
}

// An unanswered or held moment is uncertain in the original.
pub proof fn open_mark_is_uncertain(survey: Survey, i: Int) {
  require 0 <= i < survey.marks.size, survey.marks[i].is_open()
  claim time_map.of(survey).to_export(survey.marks[i].at) is :uncertain
}

// Every kind of unresolved gap is uncertain in the original, even one between two missing answers.
pub proof fn original_side_is_uncertain(survey: Survey, i: Int, second: Int) {
  require implied.gap_is_unresolved(survey, i), implied.is_in_gap(survey, i, second)
  claim time_map.of(survey).to_export(second) is :uncertain
}

// Whether an answer from before mark i is at or past this second of the export, or a later one is
// at or before it. On the export's side of that mark, this takes answers that are out of order.
spec fn is_reached_across(marks: [Mark], i: Int, there: Int) -> Bool {
  any j, mark in marks {
    mark.standing.found() is some(its) and if j < i { its >= there } else { its <= there }
  }
}

// The export's side of an unresolved gap, or of an unanswered or held moment, is uncertain, unless
// a moved scene, or a neighbor that meets the other, is matched there.
pub proof fn export_side_is_uncertain(survey: Survey, i: Int, there: Second) {
  require implied.is_unresolved(survey, i), there < survey.export_length

  claim if time_map.of(survey) returns map {
    is_reached_across(survey.marks, i, there) or map.to_original(there) is :uncertain
  }

  claim if implied.is_on_export_side(survey, i, there) {
    time_map.of(survey).to_original(there) is :uncertain | :matched(_)
  }

  if not is_reached_across(survey.marks, i, there) {
    prove every j in 0..=i { survey.window_start(j) <= there }
    prove every j in i..=survey.marks.size { there < survey.window_end(j) }
    prove every second: Int { not implied.puts(survey, second, there) }
  }
}

spec fn are_rising(marks: [Mark]) -> Bool {
  every j in 0..marks.size {
    every i in 0..j {
      if marks[i].standing.found() is some(earlier) and marks[j].standing.found() is some(later) {
        earlier < later
      }
    }
  }
}

// While all the answers in use are in order, there are no exceptions: equal shifts are matched, and
// all of an unresolved gap is uncertain in the export.
pub proof fn answers_in_order(survey: Survey, i: Int, second: Int, there: Second) {
  require are_rising(survey.marks), there < survey.export_length
  claim if implied.puts(survey, second, there) {
    time_map.of(survey).to_export(second) == :matched(there)
  }

  claim if implied.is_unresolved(survey, i)
      and survey.window_start(i) <= there < survey.window_end(i) {
    time_map.of(survey).to_original(there) is :uncertain
  }

  if implied.is_unresolved(survey, i) {
    window_is_past_earlier(survey, i)
    window_is_before_later(survey, i)
    export_side_is_uncertain(survey, i, there)
  }
}

proof fn window_is_past_earlier(survey: Survey, i: Int) {
  require are_rising(survey.marks), 0 <= i <= survey.marks.size
  claim every j in 0..i {
    if survey.marks[j].standing.found() is some(its) { its < survey.window_start(i) }
  }
}

proof fn window_is_before_later(survey: Survey, i: Int) {
  require are_rising(survey.marks), 0 <= i <= survey.marks.size
  claim every j in i..survey.marks.size {
    if survey.marks[j].standing.found() is some(its) { survey.window_end(i) <= its }
  }
}
