// Proves that an answer that isn't in use, because it was outvoted or is still held, has no effect
// on the map or the queue. So the queue can't give a held answer away to its second viewer either.
import ../pieces
import ../questions
import ../survey { Survey }
import ../time_map
import ../version { Second }

// Whether the surveys differ at most in the answers that aren't in use, and in who gave any answer.
spec fn use_same_answers(a: Survey, b: Survey) -> Bool {
  a.export_length == b.export_length
    and a.export_breaks == b.export_breaks
    and a.tolerance == b.tolerance
    and a.marks.size == b.marks.size
    and every i, mark in a.marks {
      mark.at == b.marks[i].at
        and mark.standing.in_use() == b.marks[i].standing.in_use()
        and (mark.standing is :asked) == (b.marks[i].standing is :asked)
    }
}

// Aligning keeps two such surveys alike, so `have_no_effect` holds at any tolerance.
pub proof fn move_no_time(a: Survey, b: Survey) {
  require use_same_answers(a, b)
  claim if a.aligned() returns from_a and b.aligned() returns from_b {
    use_same_answers(from_a, from_b)
  }
}

pub proof fn have_no_effect(a: Survey, b: Survey, at: Second) {
  require use_same_answers(a, b)
  claim time_map.of(a) == time_map.of(b)
  claim questions.of(a) == questions.of(b)
  claim if questions.about(a, at) returns in_a and questions.about(b, at) returns in_b {
    in_a == in_b
  }

  same_pieces(a, b, a.marks.size)
}

proof fn same_pieces(a: Survey, b: Survey, count: Int) {
  require use_same_answers(a, b)
  claim pieces.of_first(a, count) == pieces.of_first(b, count)

  if count >= 1 {
    same_pieces(a, b, count - 1)
    same_window_start(a, b, count - 1)
    same_window_end(a, b, count - 1)
  }
}

proof fn same_window_start(a: Survey, b: Survey, i: Int) {
  require use_same_answers(a, b)
  claim a.window_start(i) == b.window_start(i)
}

proof fn same_window_end(a: Survey, b: Survey, i: Int) {
  require use_same_answers(a, b)
  claim a.window_end(i) == b.window_end(i)
}
