// A bride's request for another date or hem in the gown that she has accepted.
import time
import ../share/sizes { Length }
import ./fit { Fitting }
import ./line { Line, Place }

pub data Request {
  id: Text,  // A later request's sorts after an earlier one's.
  gown_id: Text,
  held_wedding: time.Date,
  wedding: time.Date,
  hem: Length,
  offered: Text? = none,  // the id of another gown that a fitter has offered her
}

// Her waist is her own to change, even while she waits.
pub fn Request.applied_to(self, details: Fitting) -> Fitting {
  Fitting { wedding: @wedding, hem: @hem, waist: details.waist }
}

// Whether she still has the place that she asked to change. If the shop's date has gone back, a
// request may seem open though that's recorded as worn.
pub fn Request.is_about(self, line: Line, bride_id: Str, held: Fitting) -> Bool {
  held.wedding == @held_wedding
    and line.places.get(bride_id) == Place { fitting: held, is_accepted: true }
}

// `made` counts every request that she has ever made. `latest` is cleared when something ends it,
// but stays when it only lapses, so ask `open_on` for it.
pub data Requests { made: Int = 0, latest: Request? = none }

// A request lapses once the asked date has passed, or when the held wedding day begins.
pub fn Requests.open_on(self, today: time.Date) -> Request? {
  spec is_open = @latest is some(it)
    and today.day_number() <= it.wedding.day_number()
    and today.day_number() + 1 <= it.held_wedding.day_number()
  claim result == if is_open { @latest } else { none }

  request = try @latest
  if today.day_number() > request.wedding.day_number() { return none }
  if today.day_number() >= request.held_wedding.day_number() { return none }
  request
}

pub fn Requests.ended(self) -> Requests { Requests { made: @made } }

pub fn Requests.with_offer(self, offered: Text?) -> Requests {
  request = @latest else return self
  Requests { made: @made, latest: Request { ..request, offered } }
}

// Only a bride makes a request, and each is counted. Only a fitter makes an offer. Either of them
// can end the offer or the request.
pub fn may_change(before: Requests, after: Requests, is_hers: Bool, is_fitter: Bool) -> Bool {
  if after.made == before.made + 1 {
    return is_hers and after.latest is some(it) and it.offered is none
  }

  if after.latest?.offered is some(gown_id) {
    return is_fitter and after == before.with_offer(gown_id)
  }

  (is_hers or is_fitter) and (after == before.ended() or after == before.with_offer(none))
}
