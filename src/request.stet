// A bride's request for another date or hem in the gown that she has accepted.
import time
import ../share/sizes { Length }
import ./fit { Fitting }

pub data Request {
  id: Text,  // A later request's sorts after an earlier one's.
  gown_id: Text,
  held_wedding: time.Date,
  wedding: time.Date,
  hem: Length,
}

// Her waist is her own to change, even while she waits.
pub fn Request.applied_to(self, details: Fitting) -> Fitting {
  Fitting { wedding: @wedding, hem: @hem, waist: details.waist }
}

// `made` counts every request that she has ever made. `latest` is cleared when something ends it,
// but stays when it only lapses, so ask `open_on` for it.
pub data Requests { made: Int = 0, latest: Request? = none }

// A request lapses once the asked date has passed, or when the held wedding day begins.
pub fn Requests.open_on(self, today: time.Date) -> Request? {
  spec is_open = @latest is some(it)
    and today.day_number() <= it.wedding.day_number()
    and today.day_number() + 1 <= it.held_wedding.day_number()
  claim result == if is_open { @latest } else { none }

  request = try @latest
  if today.day_number() > request.wedding.day_number() { return none }
  if today.day_number() >= request.held_wedding.day_number() { return none }
  request
}

pub fn Requests.ended(self) -> Requests { Requests { made: @made } }

// Only a bride makes a request, and each is counted. She or a fitter can end it.
pub fn may_change(before: Requests, after: Requests, is_hers: Bool, is_fitter: Bool) -> Bool {
  if after.made == before.made + 1 { return is_hers and after.latest is not none }
  (is_hers or is_fitter) and after == before.ended()
}
