// What the routes of several modules read from a request.
import error
import server/http
import ./version { Position, Second, Version }

// Reads a position that a caller sent.
pub fn second_in(version: Version, position: Position) -> Second {
  version.second_at(position)
    else fail error.bad_request("that version has no such episode and second", code: "no_such_time")
}

pub type PageSize = Int where 1 <= it <= 200
pub data WantedPage is http.Query { from: Text = "", limit: PageSize = 50 }
