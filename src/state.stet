// What the server saves, and the rules that it follows. Rows are held in memory, and each change is
// synced to a log on disk before the reply is sent.
import server/members
import server/private_rows { Private }
import server/saved_state
import server/store
import ../share/sizes { Sizing }
import ../share/style { Shade, Silhouette }
import ./fit { Fitting }
import ./line { Line }
import ./roles { Role }

// A form shows the message that follows each `where`.
pub type UserName = Text
  where not it.is_blank() and it.char_count() <= 100, "Enter a name of up to 100 characters."

pub type GownName = Text
  where not it.is_blank() and it.char_count() <= 40, "Enter a name of up to 40 characters."

pub type Description = Text where it.char_count() <= 400, "Keep it to 400 characters."

// What the fitter says about a gown. Every bride may see it.
pub data Listing {
  name: GownName,
  description: Description,
  silhouette: Silhouette = :a_line,
  shade: Shade = :ivory,
  sizing: Sizing,
}

pub data Gown { listing: Listing }

// A key of `accepted` is a bride's id. It's unique, so she can hold only one accepted place.
pub data LineIndexes { accepted: store.Index<Text> }

pub LineIndexes is store.Indexes<Text, Private<Line>> {
  fn add_keys(edit self, _gown_id: Text, row: Private<Line>) {
    places = copy row.read_for_index(@accepted).places
    for bride_id, place in places {
      if place.is_accepted { @accepted.add_unique(bride_id) }
    }
  }
}

pub type State {
  pub names: store.Table<Text, UserName> = store.Table(),             // by user id
  pub gowns: store.Table<Text, Gown> = store.Table(),                 // by id
  pub fittings: store.Table<Text, Private<Fitting>> = store.Table(),  // by user id

  // When each bride ticked a gown, by the gown's id and hers.
  pub ticks: store.Table<(Text, Text), Moment> = store.Table(),

  // By the gown's id. A line has its brides' measurements in it, so it's private too.
  pub lines: store.Table<Text, Private<Line>, store.InMemory, LineIndexes> = store.Table(),
}

pub State is store.Tables

pub fn State.put_line(edit self, gown_id: Str, take line: Line) {
  @lines.put(gown_id, Private("the fitters", line))
}

pub fn State.gown_accepted_by(self, bride_id: Str) -> Text? {
  (try @lines.find(it => it.accepted, bride_id)).0
}

pub const database = saved_state.Database<State>.new()

// Users sign in with an email address that they've shown is theirs. Their session is in a cookie.
pub const store_options: saved_state.Options = saved_state.Options {
  members: members.Options {
    token_transport: :cookie,
    names: :confirmed_emails,
    // So that an admin who leaves can be removed by another.
    top_role: Role.admin.rank(),
  },
}

pub State is saved_state.Stored {
  keeps_members = true
  keeps_jobs = true
  staff_role = Role.fitter.rank()  // The lowest rank for an export that takes `Staff`.

  // This runs after every change, whichever mutation, job or sign-up made it. If a rule is broken,
  // nothing is saved.
  fn rules(before: State, after: State, edit tx: saved_state.Tx) {
    State { names, gowns, fittings, ticks, lines: _ } = after
    is_fitter = tx.role >= Role.fitter.rank()

    only_own_name = names.all_changes(before.names, (member_id, _, _) => member_id == tx.user_id)
    tx.guard_rule("only a fitter can set someone else's name", only_own_name or is_fitter)

    same_gowns = gowns.all_changes(before.gowns, (_, _, _) => false)
    kept_gowns = tx.keeps_rule("only a fitter changes a gown", is_fitter or same_gowns)
    proved require kept_gowns

    own_fitting =
      fittings.all_changes(before.fittings, (id, _, row) => id == tx.user_id and row?.owner == id)
    kept_fittings = tx.keeps_rule("only a bride changes her measurements", own_fitting)
    proved require kept_fittings

    own_ticks = ticks.all_changes(before.ticks, (key, _, _) => key.1 == tx.user_id)
    kept_ticks = tx.keeps_rule("only a bride changes her ticks", own_ticks)
    proved require kept_ticks
  }
}
