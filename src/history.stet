// How a bride has changed her date and hem. An invitation tells her something of the bride before
// her, so the fitter is shown this, and can notice if she's trying one number after another.
import time
import ../share/sizes { Length }
import ./fit { Fitting }

pub data Entry { wedding: time.Date, hem: Length }

// `earlier` has the last five, newest first.
pub data History { changes: Int = 0, earlier: List<Entry> = [] }

// What's shown beside a bride's name. Her earlier entries are only sent when they're opened.
pub data Changes { count: Int, has_earlier_entries: Bool }

pub fn History.summary(self) -> Changes {
  Changes { count: @changes, has_earlier_entries: not @earlier.is_empty() }
}

// `saved` is none if these are her first details.
pub fn History.after_save(self, saved: Fitting?, fitting: Fitting) -> History {
  claim if saved is some(was) and (was.wedding != fitting.wedding or was.hem != fitting.hem) {
    result.changes == @changes + 1
      and result.earlier.size == min(5, @earlier.size + 1)
      and result.earlier[0] == Entry { wedding: was.wedding, hem: was.hem }
      and every i in 1..result.earlier.size { result.earlier[i] == @earlier[i - 1] }
  } else {
    result == self
  }

  was = saved else return self
  if (was.wedding, was.hem) == (fitting.wedding, fitting.hem) { return self }
  var earlier = copy @earlier
  earlier.insert(0, Entry { wedding: was.wedding, hem: was.hem })
  earlier.truncate(entries_kept)
  History { changes: @changes + 1, earlier }
}

// Removing is counted, or it would be a way to try one number after another unnoticed.
pub fn History.after_removal(self) -> History { History { changes: @changes + 1 } }

const entries_kept = 5
