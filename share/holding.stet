// How long a bride's account has to stay disabled before a fitter can release her place.
pub const days_before_release = 14
