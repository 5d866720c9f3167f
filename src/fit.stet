// Which brides a gown fits, and which of them can wear it after one another.
import json { Json }
import time
import ../share/sizes { Length, Sizing, Waist }

// What a bride needs of a gown, and when.
pub data Fitting { wedding: time.Date, hem: Length, waist: Waist }

// She sets all of it herself, and it's only sent to her and the fitters.
pub Fitting is Json

pub data Bride { id: Text, fitting: Fitting }

// All that a gown keeps of a bride who wore it, once she has removed her details. Its cloth and its
// cleaning go by the date and the hem. Her id and her waist are blanked.
pub fn Bride.unnamed(self) -> Bride {
  Bride {
    id: nobody,
    fitting: Fitting { wedding: @fitting.wedding, hem: @fitting.hem, waist: blank },
  }
}

pub proof fn only_date_and_hem_are_kept(a: Bride, b: Bride) {
  claim (a.unnamed() == b.unnamed()) == a.fitting.has_same_turn(b.fitting)
}

pub const nobody = ""  // which is no account's id
const blank = 45       // the least that a Waist can be

pub fn Bride.is_unnamed(self) -> Bool { @id == nobody }

pub fn Fitting.day(self) -> time.DayNumber { @wedding.day_number() }

pub fn Fitting.has_same_turn(self, other: Fitting) -> Bool {
  @wedding == other.wedding and @hem == other.hem
}

// A wedding isn't over until its day is.
pub fn Fitting.is_over(self, today: time.Date) -> Bool {
  claim result == (today.day_number() >= @wedding.day_number() + 1)

  @day() < today.day_number()
}

pub type Misfit = too_short | too_tight | too_loose

// Says why a gown of these sizes can't be altered to fit, or none if it can.
pub fn misfit(sizing: Sizing, fitting: Fitting) -> Misfit? {
  claim (result is none)
    == (fitting.hem <= sizing.length and sizing.min_waist <= fitting.waist <= sizing.max_waist)

  if fitting.waist > sizing.max_waist { return :too_tight }
  if fitting.waist < sizing.min_waist { return :too_loose }
  if fitting.hem > sizing.length { return :too_short }
  none
}

// Whether a gown can be cleaned and hemmed for `next` once `first` has worn it.
pub fn can_hand_on(first: Fitting, next: Fitting, cleaning_days: Int) -> Bool {
  claim result
    == (next.hem <= first.hem
      and first.wedding.day_number() + cleaning_days <= next.wedding.day_number())

  next.day() - first.day() >= cleaning_days and first.hem >= next.hem
}

// Whether two brides can wear one gown, in whichever order they marry.
pub fn can_share(a: Fitting, b: Fitting, cleaning_days: Int) -> Bool {
  claim if cleaning_days >= 1 {
    (first, next) = if a.wedding.day_number() <= b.wedding.day_number() { (a, b) } else { (b, a) }
    result == can_hand_on(first, next, cleaning_days)
  }

  can_hand_on(a, b, cleaning_days) or can_hand_on(b, a, cleaning_days)
}
