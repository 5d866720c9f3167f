// A gown's line: the brides who have worn it, and those who have a place to wear it next.
//
// The rules are claims on Line, so no code can make one that breaks them. Invitations are held
// to them too, which is why an invitation that still stands can always be accepted.
must only panic explicitly

import calls
import time
import server/store
import ../share/sizes { Length, Sizing }
import ../share/stage { Stage }
import ./fit { Bride, Fitting, can_hand_on, can_share, misfit }
import ./line_rules {
  changes_only_her_place, has_only_aged, is_only_cut, is_only_forgotten, is_only_rescheduled,
  keeps_weddings_that_have_come,
}

// A place that isn't accepted is an invitation.
pub data Place { fitting: Fitting, is_accepted: Bool = false }

pub type Line {
  pub readonly sizing: Sizing,          // as the gown is listed
  pub readonly cut_to: Length? = none,  // the last cut that the fitter has recorded
  pub readonly worn: List<Bride> = [],
  pub readonly places: Map<Text, Place> = Map(),  // by the bride's id
}
  // allow(slow-guard): a line is only read from our own disk, and a gown lasts few weddings
  claim every _, place in @places { can_alter(@sizing, @cut_to, @worn, place.fitting) }
  // allow(slow-guard): as above
  claim every id, place in @places {
    every other_id, other in @places {
      id == other_id or can_share(place.fitting, other.fitting, @sizing.cleaning_days)
    }
  }
  // The cleaning time may have been changed since these weddings, but was always a day or more.
  // allow(slow-guard): as above
  claim every j in 0..@worn.size {
    every i in 0..j { can_share(@worn[i].fitting, @worn[j].fitting, 1) }
  }

pub Line is store.Row

// Whether the gown, after all that's been done to it, can be made ready for this bride.
fn can_alter(sizing: Sizing, cut_to: Length?, worn: [Bride], fitting: Fitting) -> Bool {
  misfit(sizing, fitting) is none
    and fitting.hem <= (cut_to else sizing.length)
    and worn.all(earlier => can_hand_on(earlier.fitting, fitting, sizing.cleaning_days))
}

// This is the harm that a bride fears, in plain numbers: that someone before her leaves the gown
// too short, or still at the cleaner's, or that it never fitted at all.
pub proof fn gown_is_ready_for_her(line: Line, id: Text, hers: Place) {
  require line.places.get(id) == hers

  spec her_day = hers.fitting.wedding.day_number()
  claim line.sizing.min_waist <= hers.fitting.waist <= line.sizing.max_waist
  claim hers.fitting.hem <= line.sizing.length
  claim if line.cut_to is some(length) { hers.fitting.hem <= length }
  claim every earlier in line.worn {
    earlier.fitting.hem >= hers.fitting.hem
      and earlier.fitting.wedding.day_number() + line.sizing.cleaning_days <= her_day
  }

  claim every other_id, other in line.places {
    if other_id != id and other.fitting.wedding.day_number() <= her_day {
      other.fitting.hem >= hers.fitting.hem
        and other.fitting.wedding.day_number() + line.sizing.cleaning_days <= her_day
    }
  }
}

pub fn Line.new(sizing: Sizing) -> Line { Line { sizing } }

pub fn Line.is_accepted_by(self, id: Str) -> Bool { @places.get(id)?.is_accepted == true }
pub fn Line.is_invited(self, id: Str) -> Bool { @places.get(id)?.is_accepted == false }
pub spec fn Line.invitations(self) -> Int { @places.values().count(place => not place.is_accepted) }

// A bride's place, or else the last time that she wore the gown.
pub fn Line.place_of(self, id: Str) -> (Stage, Fitting)? {
  claim if result is some((_, fitting)) {
    @places.get(id)?.fitting == fitting
      or any bride in @worn { bride.id == id and bride.fitting == fitting }
  }

  if @places.get(id) is some(place) {
    return (if place.is_accepted { :accepted } else { :invited }, place.fitting)
  }

  (:worn, (try @worn.last_where(bride => bride.id == id)).fitting)
}

// Everyone in the line, in the order that they marry.
pub fn Line.brides(self) -> List<Bride> {
  claim result.size == @worn.size + @places.size
  claim every bride in @worn { result.has(bride) }
  claim every id, place in @places { result.has(Bride { id, fitting: place.fitting }) }

  // Rules 1 and 2, from one end of the line to the other.
  claim every later in 0..result.size {
    every earlier in 0..later {
      result[later].fitting.hem <= result[earlier].fitting.hem
        and result[later].fitting.day() - result[earlier].fitting.day()
          >= if @worn.has(result[later]) { 1 } else { @sizing.cleaning_days }
    }
  }

  coming = @places.map((id, place) => Bride { id, fitting: place.fitting })
  prove @are_all_apart(coming)
  spec everyone = @worn + coming
  in_order = (@worn + coming).sorted_by(bride => bride.fitting.day())
  prove @are_all_apart(everyone)
  proof permutation_all_pairs(in_order, everyone, (a, b) => @are_apart(a, b))
  prove @are_all_apart(in_order)
  prove every bride in in_order {
    @worn.has(bride) or can_alter(@sizing, @cut_to, @worn, bride.fitting)
  }

  in_order
}

// The ids of the brides who lose a place if this line becomes `after`, in the order that they
// marry.
pub fn Line.dropped_by(self, after: Line) -> List<Text> {
  claim every id: Text {
    result.has(id) == (@places.has(id) and not after.places.has(id))
  }

  dropped = @places.keys().filter(id => not after.places.has(id))
  dropped.sorted_by(id => @places.get(id)?.fitting.day() else panic("she has a place"))
}

spec fn Line.are_all_apart(self, brides: [Bride]) -> Bool {
  every j in 0..brides.size {
    every i in 0..j { @are_apart(brides[i], brides[j]) }
  }
}

spec fn Line.are_apart(self, a: Bride, b: Bride) -> Bool {
  can_share(
    a.fitting,
    b.fitting,
    if @worn.has(a) and @worn.has(b) { 1 } else { @sizing.cleaning_days },
  )
}

// A gown that has been worn was cut for that bride, whether or not the fitter recorded it.
pub fn Line.length_now(self) -> Length {
  claim result <= @sizing.length and result <= (@cut_to else result)
  claim every bride in @worn { result <= bride.fitting.hem }
  claim result == @sizing.length
    or @cut_to == result
    or any bride in @worn { result == bride.fitting.hem }

  var length = min(@sizing.length, @cut_to else @sizing.length)
  for bride in @worn { length = min(length, bride.fitting.hem) }
  length
}

// Whether a bride could join without disturbing anyone who has a place.
pub fn Line.has_room_for(self, fitting: Fitting) -> Bool {
  can_alter(@sizing, @cut_to, @worn, fitting)
    and @places.all((_, place) => can_share(place.fitting, fitting, @sizing.cleaning_days))
}

pub fn Line.invite(edit self, bride: Bride) {
  claim succeeds == (old @has_room_for(bride.fitting) and not (old @places).has(bride.id))
  claim if succeeds { @places.get(bride.id) == Place { fitting: bride.fitting } }
  claim every id, place in old @places { @places.get(id) == place }

  if @places.has(bride.id) or not @has_room_for(bride.fitting) {
    fail calls.invalid("There's no room for her in this gown's line.")
  }

  @places[bride.id] = Place { fitting: bride.fitting }
}

pub fn Line.accept(edit self, id: Str) {
  claim succeeds == (old @places).has(id)
  claim if succeeds { @is_accepted_by(id) }

  place = @places.get(id) else fail calls.invalid("That invitation is no longer open.")
  @places[id] = Place { fitting: place.fitting, is_accepted: true }
}

pub fn Line.remove(edit self, id: Str) {
  claim not @places.has(id)

  _ = @places.swap_remove(id)
}

// Whether the line has a date or a measurement under a bride's name.
pub fn Line.names(self, id: Str) -> Bool {
  @places.has(id) or @worn.any(bride => bride.id == id and not bride.is_unnamed())
}

// Ends any place that a bride has, and takes her name off the weddings that she wore the gown at.
pub fn Line.forget(edit self, id: Str) {
  claim not @names(id) and is_only_forgotten(old self, self, id)

  // Nobody can be promised cloth that was cut for her, or the days that it's at the cleaner's.
  claim @length_now() == old @length_now()
  claim every next: Fitting {
    can_alter(@sizing, @cut_to, @worn, next) == can_alter(old @sizing, old @cut_to, old @worn, next)
  }

  @remove(id)
  @worn = @worn.map(bride => if bride.id == id { bride.unnamed() } else { bride })
}

// On the day, she may be wearing it already. Leaving then would erase the gown's time for cleaning.
pub fn Line.leave(edit self, id: Str, today: time.Date) {
  claim if succeeds {
    not @places.has(id) and changes_only_her_place(old self, self, id)
  }

  claim if succeeds and every _, place in old @places { not place.fitting.is_over(today) } {
    keeps_weddings_that_have_come(old self, self, today)
  }

  if @is_accepted_by(id) and @places.get(id)?.fitting.wedding == today {
    fail calls.invalid("A place can't be given up on the wedding day.")
  }

  @remove(id)
}

// A place survives a new waist that the gown allows, and no other change. If it survived any hem
// that suited her neighbors, a bride could try one after another, and so find out theirs.
pub fn Line.remeasure(edit self, id: Str, fitting: Fitting) {
  place = copy (@places.get(id) else return)
  if fitting.has_same_turn(place.fitting) and misfit(@sizing, fitting) is none {
    @places[id] = Place { ..place, fitting }
  } else if place.is_accepted
      and misfit(@sizing, Fitting { ..place.fitting, waist: fitting.waist }) is none {
    fail calls.invalid(
      "Your gown is held for your date and hem. To change them, ask for a new date or hem beside your place above, or give up your place first."
    )
  } else if place.is_accepted {
    fail calls.invalid(
      "Your gown is held for a waist in its range. To make this change, give up your place first."
    )
  } else {
    @remove(id)
  }
}

// Whether a bride could wear the gown with these details, in whatever turn. Only the cloth that's
// left and the others who have worn it or accepted it can stand in her way.
pub fn Line.could_reschedule(self, id: Str, fitting: Fitting) -> Bool {
  can_alter(@sizing, @cut_to, @worn, fitting) and @places.all((other_id, other) => {
    other_id == id
      or not other.is_accepted
      or can_share(other.fitting, fitting, @sizing.cleaning_days)
  })
}

// Gives an accepted place new details, and withdraws the invitations that are in its way.
pub fn Line.reschedule(edit self, id: Str, fitting: Fitting) {
  claim succeeds == (old @is_accepted_by(id) and old @could_reschedule(id, fitting))
  claim if succeeds { is_only_rescheduled(old self, self, id, fitting) }

  if not @is_accepted_by(id) or not @could_reschedule(id, fitting) {
    fail calls.invalid("There's no room for her in this gown's line.")
  }

  days = @sizing.cleaning_days
  @places.retain((other_id, other) => other_id != id and can_share(other.fitting, fitting, days))
  @places[id] = Place { fitting, is_accepted: true }
}

// Only a bride who has accepted can stand in the way of a cut.
pub spec fn Line.can_be_cut_to(self, length: Length) -> Bool {
  length < @length_now()
    and every _, place in @places { not place.is_accepted or place.fitting.hem <= length }
}

pub fn Line.cut(edit self, length: Length) {
  claim succeeds == old @can_be_cut_to(length)
  claim if succeeds {
    @length_now() == length and is_only_cut(old self, self, length)
  }

  if length >= @length_now() { fail calls.invalid("It's that short already.") }
  if @places.any((_, place) => place.is_accepted and place.fitting.hem > length) {
    fail calls.invalid("A bride who has accepted needs it longer.")
  }

  @places.retain((_, place) => place.fitting.hem <= length)
  @cut_to = length
}

// New sizes are refused if they would cost anyone her place.
pub fn Line.resized(self, sizing: Sizing) -> Line {
  suits_everyone = @places.all((id, place) => {
    can_alter(sizing, @cut_to, @worn, place.fitting)
      and @places.all(
        (other_id, other) => id == other_id
          or can_share(place.fitting, other.fitting, sizing.cleaning_days)
      )
  })

  if not suits_everyone {
    fail calls.invalid(
      "With those sizes and that cleaning time, a bride who is invited or has accepted couldn't wear it."
    )
  }

  Line { ..self, sizing }
}

pub fn Line.without_invitations(self) -> Line {
  var places = copy @places
  places.retain((_, place) => place.is_accepted)
  Line { ..self, places }
}

// Brings the line up to date. A bride whose wedding is over has worn the gown if she had accepted,
// and otherwise her invitation has lapsed.
pub fn Line.as_of(self, today: time.Date) -> Line {
  claim every id, place in @places {
    result.places.get(id) == if place.fitting.is_over(today) { none } else { some(place) }
  }

  claim has_only_aged(self, result, today)

  var worn = copy @worn, places = copy @places
  for id, place in @places {
    invariant every done_id, done in @places {
      if not _rest.has(done_id) and done.is_accepted and done.fitting.is_over(today) {
        worn.has(Bride { id: done_id, fitting: done.fitting })
      }
    }

    invariant every bride in worn {
      @worn.has(bride)
        or (not _rest.has(bride.id)
          and bride.fitting.is_over(today)
          and @places.get(bride.id) == Place { fitting: bride.fitting, is_accepted: true })
    }

    invariant every j in 0..worn.size {
      every i in 0..j { can_share(worn[i].fitting, worn[j].fitting, 1) }
    }

    invariant every _, later in @places {
      later.fitting.is_over(today) or can_alter(@sizing, @cut_to, worn, later.fitting)
    }

    if place.is_accepted and place.fitting.is_over(today) {
      worn.push(Bride { id, fitting: place.fitting })
    }
  }

  places.retain((_, place) => not place.fitting.is_over(today))
  Line { sizing: @sizing, cut_to: @cut_to, worn, places }
}
