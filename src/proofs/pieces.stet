// The terms of the claims on a survey's pieces, and the lemmas that tie them to implied.stet.
part of pieces

pub spec fn are_in_order(pieces: [Piece]) -> Bool {
  every j in 0..pieces.size {
    every i in 0..j { pieces[i].span.end <= pieces[j].span.start }
  }
}

// Whether it has a second or more, and they could all be times in the versions that have them.
pub spec fn Piece.is_in_range(self) -> Bool {
  0 <= @span.start < @span.end <= max_length + 1
    and if @finding is :matched(shift) {
      0 <= @span.start + shift and @span.end + shift <= max_length + 1
    }
}

spec fn Piece.has_window(self, survey: Survey, i: Int) -> Bool {
  @window.start == survey.window_start(i) and @window.end == survey.window_end(i)
}

spec fn Piece.is_mark(self, survey: Survey, i: Int) -> Bool {
  mark = survey.marks.get(i) else return false
  @span.start == mark.at
    and @span.end == mark.at + 1
    and @has_window(survey, i)
    and match @finding {
      :matched(shift) => implied.has_shift(mark, shift)
      :removed => implied.is_missing(mark)
      :open(reason) =>
        mark.is_open() and (reason is :second_opinion) == (mark.standing is :disputed(_))
      :waiting => false
    }
}

spec fn Piece.is_gap(self, survey: Survey, i: Int) -> Bool {
  if not implied.has_gap(survey, i) { return false }
  (left, right) = (survey.marks[i - 1], survey.marks[i])
  has_open_end = left.is_open() or right.is_open()
  @span.start == left.at + 1
    and @span.end == right.at
    and @has_window(survey, i)
    and match @finding {
      :matched(shift) => implied.gap_has_shift(survey, i, shift)
      :removed => implied.gap_is_removed(survey, i)
      :open(reason) => implied.gap_is_unresolved(survey, i)
        and not has_open_end
        and if left.differs_from(right) { reason is :cut }
      :waiting => has_open_end
    }
}

// Whether these are just the survey's first `count` marks and the gaps between them.
pub spec fn cover_first(all: [Piece], survey: Survey, count: Int) -> Bool {
  (every piece in all {
    any i in 0..count { piece.is_mark(survey, i) or piece.is_gap(survey, i) }
  })
    and (every i in 0..count {
      any piece in all { piece.is_mark(survey, i) }
    })
    and every i in 0..count {
      if implied.has_gap(survey, i) {
        any piece in all { piece.is_gap(survey, i) }
      }
    }
}

// What implied.stet says of a survey, these say of its pieces.
pub spec fn put(all: [Piece], second: Int, there: Int) -> Bool {
  any piece in all {
    piece.span.start <= second < piece.span.end
      and piece.finding is :matched(shift)
      and second + shift == there
  }
}

pub spec fn remove(all: [Piece], second: Int) -> Bool {
  any piece in all {
    piece.span.start <= second < piece.span.end and piece.finding is :removed
  }
}

pub spec fn Piece.may_be_at(self, there: Int, export_length: Int, tolerance: Int) -> Bool {
  @finding is :open(_) | :waiting
    and if @window.start < @window.end {
      @window.start <= there < @window.end
    } else if @window.start == @window.end {
      @window.start - 1 <= there <= @window.end and 0 <= there < export_length
    } else if @window.start - @window.end <= 4 * tolerance {
      @window.end <= there < @window.start and 0 <= there < export_length
    } else {
      0 <= there < export_length
    }
}

pub spec fn add(all: [Piece], there: Int, export_length: Int, tolerance: Int) -> Bool {
  (every second: Int { not put(all, second, there) })
    and every piece in all { not piece.may_be_at(there, export_length, tolerance) }
}

pub proof fn add_what_is_implied(all: [Piece], survey: Survey, there: Int) {
  require cover_first(all, survey, survey.marks.size)
  claim add(all, there, survey.export_length, survey.tolerance) == implied.adds(survey, there)
}

// What `of` returns for a survey's first `count` marks. It lets a proof compare two surveys.
pub spec fn of_first(survey: Survey, count: Int) -> [Piece] {
  if not (1 <= count <= survey.marks.size) { return [] }
  (i, mark) = (count - 1, survey.marks[count - 1])
  window = Span { start: survey.window_start(i), end: survey.window_end(i) }
  span = Span { start: mark.at, end: mark.at + 1 }
  moment = Piece { span, finding: finding_at(mark), window }
  if i == 0 or survey.marks[i - 1].at + 1 >= mark.at { return of_first(survey, i) + [moment] }

  left = survey.marks[i - 1]
  gap = Span { start: left.at + 1, end: mark.at }
  finding = finding_between(left, mark, gap, window, survey)
  of_first(survey, i) + [Piece { span: gap, finding, window }, moment]
}
