// Finds the open requests that bear on a gown, for its screen and for its cuts.
import time
import server/backend { User }
import ./access
import ./line { Line }
import ./request { Request }
import ./state { State }

// The open requests of the brides who hold a gown, with their ids, in the order that they marry.
pub fn requests_in(db: State, fitter: User, line: Line, today: time.Date) -> List<(Text, Request)> {
  line.brides().filter_map(bride => {
    hers = try access.requests_of(db, fitter, bride.id).open_on(today)
    if not hers.is_about(line, bride.id, bride.fitting) { return none }
    some((bride.id, hers))
  })
}

// The open requests for which any gown has been offered, with their brides' ids.
pub fn open_offers(db: State, fitter: User, today: time.Date) -> List<(Text, Request)> {
  db.requests.all().keys().filter_map(id => {
    hers = try access.requests_of(db, fitter, id).open_on(today)
    if hers.offered is none { return none }
    some((id, hers))
  })
}
