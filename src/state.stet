// What the server saves. Rows are held in memory, and each change is synced to a log on disk before
// the reply is sent.
//
// The files in state/ are parts of this module, so that they can share `opened` without its being
// public. main.stet lists the functions through which that may be reached.
part state/rules, state/granting, state/removing, state/terms, state/hints

import time
import server/backend { ServerZone }
import server/backend_uploads { SavedFile }
import server/members
import server/private_rows { Private }
import server/saved_state { Tx }
import server/store
import ../share/sizes { Sizing }
import ../share/style { Shade, Silhouette }
import ./fit { Fitting }
import ./history { History }
import ./line { Line, Place }
import ./line_rules
import ./promises { has_what_she_asked }
import ./request { Request, Requests }
import ./roles { Role }
import ./shop_clock

// A form shows the message that follows each `where`.
pub type UserName = Text
  where not it.is_blank() and it.char_count() <= 100, "Enter a name of up to 100 characters."

pub type GownName = Text
  where not it.is_blank() and it.char_count() <= 40, "Enter a name of up to 40 characters."

pub type Description = Text where it.char_count() <= 400, "Keep it to 400 characters."

// What the fitter says about a gown. Every bride may see it.
pub data Listing {
  name: GownName,
  description: Description,
  silhouette: Silhouette = :a_line,
  shade: Shade = :ivory,
  sizing: Sizing,
}

// Each photo has an id of its own, so that a page can tell when it has been replaced.
pub data Photo { id: Text, file: SavedFile }

// A retired gown takes no more brides, but those who have accepted it keep their places.
pub data Gown { listing: Listing, photo: Photo? = none, is_retired: Bool = false }

// A key of `accepted` is a bride's id. It's unique, so she can hold only one accepted place.
pub data LineIndexes { accepted: store.Index<Text> }

pub LineIndexes is store.Indexes<Text, Private<Line>> {
  fn add_keys(edit self, _gown_id: Text, row: Private<Line>) {
    claim every id: Text {
      @accepted.has(id)
        == ((old @accepted).has(id) or row.read_for_index(@accepted).is_accepted_by(id))
    }

    places = copy row.read_for_index(@accepted).places
    for bride_id, place in places {
      if place.is_accepted { @accepted.add_unique(bride_id) }
    }
  }
}

pub type Ticks = store.Table<(Text, Text), Moment>
pub type Lines = store.Table<Text, Private<Line>, store.InMemory, LineIndexes>

pub type State {
  pub names: store.Table<Text, UserName> = store.Table(),             // by user id
  pub gowns: store.Table<Text, Gown> = store.Table(),                 // by id
  pub fittings: store.Table<Text, Private<Fitting>> = store.Table(),  // by user id

  // When each bride ticked a gown, by the gown's id and hers.
  pub ticks: Ticks = store.Table(),

  // When the fitter took a bride out of the running for a gown, by the gown's id and hers.
  pub set_aside: store.Table<(Text, Text), Moment> = store.Table(),

  // When each disabled account was disabled, by user id.
  pub disabled: store.Table<Text, Moment> = store.Table(),

  // The id of each disabled bride's warning, by her id, until the mail relay has taken it.
  pub unsent_warnings: store.Table<Text, Text> = store.Table(),

  // By the gown's id. A line has its brides' measurements in it, so it's private too.
  pub lines: Lines = store.Table(),

  // By user id. A bride with no row has no changes.
  pub histories: store.Table<Text, Private<History>> = store.Table(),

  // By user id. A bride with no row has never asked for a change.
  pub requests: store.Table<Text, Private<Requests>> = store.Table(),

  // How many times each bride has removed her details, by user id, if she ever has.
  pub removals: store.Table<Text, Int> = store.Table(),
}

pub State is store.Tables

const owner_of_lines = "the fitters"

pub fn State.add_gown(edit self, id: Str, listing: Listing) {
  @gowns.insert(id, Gown { listing })
  @lines.insert(id, Private(owner_of_lines, Line(listing.sizing)))
}

pub fn State.gown_name(self, id: Str) -> Text {
  @gowns.get(id)?.listing.name else panic("no gown is ever removed")
}

// Saves a bride's details, and records any change to her date or hem.
pub fn State.put_details(edit self, id: Str, fitting: Fitting) {
  claim @fittings.differs_only_at((old self).fittings, id)
  claim @histories.differs_only_at((old self).histories, id)
  claim records_change(old self, self, id)
  claim @fittings.row(id) is some(row) and identical(row, Private(id, fitting))
  claim @histories.row(id)?.owner == id

  history = opened(@histories.get(id)) else History {}
  @histories.put(id, Private(id, history.after_save(opened(@fittings.get(id)), fitting)))
  @fittings.put(id, Private(id, fitting))
}

pub fn State.put_requests(edit self, bride_id: Str, take requests: Requests) {
  claim saves_requests(old self, self, bride_id, requests)

  @requests.put(bride_id, Private(bride_id, requests))
}

fn State.requests_by(self, bride_id: Str) -> Requests {
  opened(@requests.get(bride_id)) else Requests {}
}

pub fn State.put_line(edit self, gown_id: Str, take line: Line) {
  @lines.put(gown_id, Private(owner_of_lines, line))
}

// Saves a fitter's change to a line, which the caller has to prove is one that she may make.
pub fn State.rearrange_line(
  edit self,
  gown_id: Str,
  today: time.Date,
  zone: ServerZone,
  take line: Line,
) {
  proved require @saved_line(gown_id) is some(saved)
    and line_rules.fitter_may_change(saved, line, today, id => @has_waited(id, today, zone))
    and takes_saved_details(saved, line, @fittings)
  claim (old self).saved_line(gown_id) is some(before)
    and @saved_line(gown_id) is some(after)
    and line_rules.fitter_may_change(before, after, today, id => @has_waited(id, today, zone))
    and takes_saved_details(before, after, @fittings)
  claim @saved_line(gown_id) is some(after) and identical(after, line)

  @put_line(gown_id, line)
}

pub fn State.gown_accepted_by(self, bride_id: Str) -> Text? {
  claim every gown_id: Text { @has_accepted(bride_id, gown_id) == (result == gown_id) }

  (try @lines.find(it => it.accepted, bride_id)).0
}

pub const database = saved_state.Database<State>.new()

// Users sign in with an email address that they've shown is theirs. Their session is in a cookie.
pub const store_options: saved_state.Options = saved_state.Options {
  members: members.Options {
    token_transport: :cookie,
    names: :confirmed_emails,
    // So that an admin who leaves can be removed by another.
    top_role: Role.admin.rank(),
  },
}

fn opened<T: Copy>(row: Private<T>?) -> T? {
  stored = try row
  copy try stored.read(private_rows.read_as(stored.owner))
}
