// Short ways for tests to write marks and surveys.
import ./mark { Answer, Mark, Report, Standing, Tolerance, Vote }
import ./survey { Survey }
import ./version { Second, Version }

pub fn asked(at: Second) -> Mark { Mark { at, standing: :asked } }

pub fn found(at: Second, export: Second) -> Mark {
  Mark { at, standing: :accepted(Report { viewer: "ann", answer: :found(export) }) }
}

pub fn missing(at: Second) -> Mark {
  Mark { at, standing: :confirmed(Vote { earlier: [:missing], agreed: :missing }) }
}

pub fn held_as_missing(at: Second) -> Mark {
  Mark { at, standing: :disputed([Report { viewer: "ann", answer: :missing }]) }
}

pub fn disputed(at: Second, export: Second) -> Mark {
  Mark { at, standing: :disputed([Report { viewer: "ann", answer: :found(export) }]) }
}

// The standing of a moment whose last answer was `agreed`.
pub fn voted(earlier: [Second], agreed: Second) -> Standing {
  :confirmed(Vote { earlier: earlier.map(second => Answer.found(second)), agreed: :found(agreed) })
}

pub fn confirmed(at: Second, export: Second) -> Mark {
  Mark { at, standing: voted([export], export) }
}

// Its export has one episode.
pub fn survey_of(marks: [Mark], export_length: Second = 1000, tolerance: Tolerance = 0) -> Survey {
  Survey(marks, Version { episodes: [export_length] }, tolerance)
}
