// The date and the revision that a request asks about.
import error
import settings
import time { Date }
import zone { Zone }
import server/http
import ./curriculum { Curriculum }
import ./state { State }

// Today's date in the school's time zone, which main gives.
pub fn school_date() -> Date { settings.Given<Zone>.get().to_local(Clock.now()).date }

// The date defaults to the school's, and the revision to the latest.
pub data AsOf is http.Query { date: Date?, revision: Int? }

pub spec fn AsOf.has_revision_in(self, state: State) -> Bool {
  0 <= (@revision else 0) <= state.revision()
}

pub spec fn AsOf.gives(self, date: Date, revision: Int, state: State, today: Date) -> Bool {
  date == (@date else today) and revision == (@revision else state.revision())
}

// Returns the date, the revision and that revision's rules.
pub fn AsOf.resolve(self, state: State, today: Date) -> (Date, Int, Curriculum) {
  revision = @revision else state.revision()
  (@date else today, revision, error.found(state.curriculum_at(revision)))
}
