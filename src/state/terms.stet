// The words that claims use for what's saved. None of this is built into the server.
part of state

pub spec fn State.saved_line(self, gown_id: Str) -> Line? { opened(@lines.row(gown_id)) }
pub spec fn State.saved_fitting(self, id: Str) -> Fitting? { opened(@fittings.row(id)) }

pub spec fn State.saved_history(self, id: Str) -> History {
  opened(@histories.row(id)) else History {}
}

pub spec fn State.saved_requests(self, id: Str) -> Requests {
  opened(@requests.row(id)) else Requests {}
}

pub spec fn State.saved_place(self, gown_id: Str, bride_id: Str) -> Place? {
  (try @saved_line(gown_id)).places.get(bride_id)
}

pub spec fn State.holds_a_gown(self, bride_id: Str, today: time.Date) -> Bool {
  any id: Text {
    @saved_place(id, bride_id) is some(hers)
      and hers.is_accepted
      and hers.fitting.wedding.day_number() >= today.day_number()
  }
}

// Whether a bride has been disabled for 14 days without a break, by the shop's date.
pub spec fn State.has_waited(self, bride_id: Str, today: time.Date, zone: ServerZone) -> Bool {
  @disabled.row(bride_id) is some(since)
    and shop_clock.date_at_shop(since, zone).day_number() + 14 <= today.day_number()
}

pub spec fn State.has_accepted(self, bride_id: Str, gown_id: Str) -> Bool {
  @saved_line(gown_id) is some(line) and line.is_accepted_by(bride_id)
}

pub spec fn saves_details(before: State, after: State, bride_id: Str) -> Bool {
  after.fittings.differs_only_at(before.fittings, bride_id)
    and after.fittings.row(bride_id)?.owner == bride_id
    and after.histories.differs_only_at(before.histories, bride_id)
    and after.histories.row(bride_id)?.owner == bride_id
    and records_change(before, after, bride_id)
}

pub spec fn saves_requests(before: State, after: State, bride_id: Str, hers: Requests) -> Bool {
  after.requests.differs_only_at(before.requests, bride_id)
    and after.requests.row(bride_id)?.owner == bride_id
    and identical(after.saved_requests(bride_id), hers)
}

// Every proof about a line's fit and order is about the details in its places, and rests on this.
pub spec fn State.places_have_saved_details(self) -> Bool {
  every gown_id: Text {
    every id: Text {
      if @saved_place(gown_id, id) is some(place) { @saved_fitting(id) == place.fitting }
    }
  }
}

pub proof fn a_new_shop_has_no_stale_place() { claim State {}.places_have_saved_details() }

spec fn State.all_sizes_agree(self) -> Bool {
  every id: Text { @saved_line(id)?.sizing == @gowns.row(id)?.listing.sizing }
}
