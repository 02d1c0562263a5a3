// Reads a survey as a row of pieces that cover the original: each mark, and each gap between two.
// Both the viewers' questions and the editors' map come from these.
part proofs/pieces

import json { Json }
import ./implied
import ./mark { Mark, Tolerance }
import ./span { Span }
import ./survey { Survey }
import ./version { max_length }

// A removed stretch is searched until no kept scene of this many seconds could hide in it.
const shortest_scene = 10

// Why a moment is asked about, with the most urgent first. The search for hidden scenes comes last,
// since finding a cut's ends usually shows that the export has no room for one.
pub type Reason = second_opinion | sample | cut | hidden_scene
pub Reason is Json

pub type Finding =
  | matched(shift: Int)  // Adding the shift to one of its seconds gives the export's.
  | removed
  | open(Reason)  // Its middle should be asked about.
  | waiting       // It's a gap beside an open mark.

// `window` is where the piece would be in the export version if it kept its neighbors' order.
pub data Piece { span: Span, finding: Finding, window: Span }

// Whether the neighbors around this window are on consecutive seconds, or cross by no more than
// slips can explain. A viewer can be off by the tolerance, and an aligned time that far from the
// viewer.
fn neighbors_meet(window: Span, tolerance: Tolerance) -> Bool {
  // The window starts a second after the earlier neighbor, so this difference is one more than they
  // cross by. That makes `<=` the rule's "less than", and 0 is for consecutive seconds.
  0 <= window.start - window.end <= 4 * tolerance
}

// Where to look for an unresolved piece. If its neighbors are far out of order, that's anywhere.
pub fn Piece.whereabouts(self, export_length: Int, tolerance: Tolerance) -> Span {
  if not @window.is_empty() { return @window }

  export = Span { start: 0, end: export_length }
  if not neighbors_meet(@window, tolerance) { return export }

  // With no neighbor on one side, that one is the second just outside the export.
  (before, after) = (@window.start - 1, @window.end)
  Span { start: min(before, after), end: max(before, after) + 1 }.overlap(export)
}

fn finding_at(mark: Mark) -> Finding {
  match mark.standing.in_use() {
    some(:found(second)) => :matched(second - mark.at)
    some(:missing) => :removed
    none => :open(if mark.standing is :asked { :sample } else { :second_opinion })
  }
}

fn finding_between(left: Mark, right: Mark, gap: Span, window: Span, survey: Survey) -> Finding {
  match (finding_at(left), finding_at(right)) {
    (:open(_) | :waiting, _) | (_, :open(_) | :waiting) => :waiting
    (:matched(shift), :matched(next)) => {
      // Equal shifts aren't enough across a break, where credits and titles may make up for a cut.
      is_in_one_episode =
        survey.export_episode_at(left.at + shift) == survey.export_episode_at(right.at + next)
      if shift == next and is_in_one_episode { :matched(shift) } else { :open(:cut) }
    }
    (:matched(_), :removed) | (:removed, :matched(_)) => :open(:cut)
    (:removed, :removed) => if may_hide_scene(gap, window, survey.tolerance) {
      :open(:hidden_scene)
    } else {
      :removed
    }
  }
}

// Two missing moments may lie in different cuts, with a kept scene between them. That takes room in
// both versions. Neighbors that are far out of order don't say how much the export has.
fn may_hide_scene(gap: Span, window: Span, tolerance: Tolerance) -> Bool {
  gap.length() >= shortest_scene
    and not (0 <= window.length() < shortest_scene)
    and not neighbors_meet(window, tolerance)
}

pub fn of(survey: Survey) -> List<Piece> {
  // There's a piece for each mark and each gap, which says what the answers imply, and no other.
  claim cover_first(result, survey, survey.marks.size)

  // These two are just steps of other proofs: the map's, and that of proofs/unused_answers.stet.
  claim are_in_order(result) and every piece in result { piece.is_in_range() }
  claim result == of_first(survey, survey.marks.size)

  windows = survey.windows()
  var pieces = List<Piece>()
  for i, mark in survey.marks {
    invariant cover_first(pieces, survey, i)

    window = windows[i]
    if i > 0 {
      left = survey.marks[i - 1]
      gap = Span { start: left.at + 1, end: mark.at }
      if not gap.is_empty() {
        finding = finding_between(left, mark, gap, window, survey)
        prove Piece { span: gap, finding, window }.is_gap(survey, i)
        pieces.push(Piece { span: gap, finding, window })
      }
    }

    moment = Span { start: mark.at, end: mark.at + 1 }
    prove Piece { span: moment, finding: finding_at(mark), window }.is_mark(survey, i)
    pieces.push(Piece { span: moment, finding: finding_at(mark), window })
  }

  pieces
}
