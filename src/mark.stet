// A moment of the original that has been asked about, and what viewers have said of it.
import server/store
import ./version { Second }

// Where the moment appears in the export version, if it does.
pub type Answer = found(Second) | missing
pub Answer is store.Row

// How many seconds a viewer's time may be off by.
pub type Tolerance = Int where 0 <= it <= 5

// Whether these count as the same answer, when it takes two viewers to give one.
pub fn Answer.agrees_with(self, other: Answer, tolerance: Tolerance) -> Bool {
  claim result == @is_near(other, tolerance)

  match (self, other) {
    (:found(mine), :found(theirs)) => (Int(mine) - theirs).abs() <= tolerance
    else => self == other
  }
}

// Whether both are "missing", or they're times that are at most the tolerance apart.
pub spec fn Answer.is_near(self, other: Answer, tolerance: Int) -> Bool {
  match (self, other) {
    (:found(mine), :found(theirs)) => theirs - tolerance <= mine <= theirs + tolerance
    (:missing, :missing) => true
    else => false
  }
}

pub data Report { viewer: Text, answer: Answer }

// How a dispute ended. `agreed` is the last answer, which agreed with one of the `earlier` ones.
// Those are oldest first, and are kept only for editors to read.
pub data Vote { earlier: List<Answer>, agreed: Answer }

// Version 1 saved only the agreed answer, so such a vote has no earlier ones.
pub Vote is store.Row {
  version = 2
  fn upgrade(take agreed: Answer) -> Vote { Vote { earlier: [], agreed } }
}

// Older builds accepted a "missing" from one viewer too, and those are still in use.
pub type Standing =
  | asked                   // Nobody has answered yet.
  | accepted(Report)        // One viewer's time, which kept the order of its neighbors.
  | disputed(List<Report>)  // None of these is used until two viewers agree.
  | confirmed(Vote)         // Two viewers agreed.

pub data Mark { at: Second, standing: Standing }

pub fn Standing.label(self) -> Text {
  match self {
    :asked => "asked"
    :accepted(_) => "accepted"
    :disputed(_) => "disputed"
    :confirmed(_) => "confirmed"
  }
}

// The answer that the map may rely on.
pub fn Standing.in_use(self) -> Answer? {
  match self {
    :accepted(report) => report.answer
    :confirmed(vote) => vote.agreed
    :asked | :disputed(_) => none
  }
}

// Every answer that the moment has been given, oldest first.
pub fn Standing.answers(self) -> List<Answer> {
  claim if @in_use() is some(answer) { result.last() == answer }

  match self {
    :asked => []
    :accepted(report) => [report.answer]
    :disputed(reports) => reports.map(report => report.answer)
    :confirmed(vote) => vote.earlier + [vote.agreed]
  }
}

// Where the answer in use puts this moment in the export version.
pub fn Standing.found(self) -> Second? {
  if @in_use() is some(:found(second)) { second } else { none }
}

// Replaces the answer in use with this time.
pub fn Standing.move_to(edit self, second: Second) {
  match edit self {
    :accepted(report) => report.answer = :found(second)
    :confirmed(vote) => vote.agreed = :found(second)
    :asked | :disputed(_) => panic("only an answer in use is moved")
  }
}

pub fn Standing.has_heard(self, viewer: Str) -> Bool {
  self is :disputed(reports) and reports.any(report => report.viewer == viewer)
}

// Whether it has no answer in use, and none from this viewer.
pub spec fn Standing.is_open_to(self, viewer: Text) -> Bool {
  match self {
    :asked => true
    :disputed(reports) => every report in reports { report.viewer != viewer }
    :accepted(_) | :confirmed(_) => false
  }
}

// Whether this is `was` with just that report added, and is confirmed only by a second viewer.
pub spec fn Standing.extends(self, was: Standing, report: Report, tolerance: Int) -> Bool {
  match (was, self) {
    (:asked, :accepted(only)) => only == report
    (:asked, :disputed(reports)) => reports == [report]
    (:disputed(earlier), :disputed(reports)) => reports == earlier + [report]
    (:disputed(earlier), :confirmed(vote)) => vote.agreed == report.answer
      and vote.earlier == earlier.map(first => first.answer)
      and any first in earlier {
        first.viewer != report.viewer and first.answer.is_near(report.answer, tolerance)
      }
    else => false
  }
}

pub fn Standing.with_report(
  self,
  report: Report,
  keeps_order: Bool,
  tolerance: Tolerance,
) -> Standing {
  match self {
    :asked if report.answer is :found(_) and keeps_order => :accepted(report)
    :asked => :disputed([report])
    :disputed(reports) => {
      is_seconded = reports.any(other => {
        other.viewer != report.viewer and other.answer.agrees_with(report.answer, tolerance)
      })

      if is_seconded {
        :confirmed(Vote { earlier: @answers(), agreed: report.answer })
      } else {
        :disputed(reports + [report])
      }
    }
    :accepted(_) | :confirmed(_) => panic("a moment whose answer is in use isn't asked about")
  }
}

pub spec fn Mark.is_open(self) -> Bool { @standing is :asked | :disputed(_) }

// Whether both have answers in use, and those imply different shifts or only one is missing.
pub spec fn Mark.differs_from(self, other: Mark) -> Bool {
  match (@standing.in_use(), other.standing.in_use()) {
    (some(:found(mine)), some(:found(theirs))) => mine - @at != theirs - other.at
    (some(:found(_)), some(:missing)) | (some(:missing), some(:found(_))) => true
    else => false
  }
}

// Whether this is `given`, except that a time in use may be up to the tolerance away.
pub spec fn Mark.is_moved_from(self, given: Mark, tolerance: Int) -> Bool {
  was = given.standing.found() else return self == given
  @at == given.at and @standing.found() is some(now) and was - tolerance <= now <= was + tolerance
}
