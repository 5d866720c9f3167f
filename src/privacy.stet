// Proves that what a bride can ask for doesn't depend on another's saved name, details, history,
// requests or removals. Nothing calls this code. A line has a copy of those details, and
// `access.glimpse` claims what she's told of that.
import server/backend { Now, ServerZone, User }
import server/private_rows { Private }
import ./account
import ./asking { OwnRequest }
import ./fit { Fitting }
import ./gallery { GownCard }
import ./history { History }
import ./removal
import ./request { Requests }
import ./state { State, UserName }
import ./wedding

// Every query that reads the store, and that a bride may call. Add a case for each new one.
pub type Query = my_name | details | gallery | gown(id: Text) | request | removals

type Reply =
  | name(Text)
  | details(Fitting?)
  | gowns(List<GownCard>)
  | gown(GownCard)
  | request(OwnRequest?)
  | removals(Int)

fn reply_to(query: Query, user: User, db: State, now: Now, zone: ServerZone) -> Reply {
  match query {
    :my_name => :name(account.my_name(user, db))
    :details => :details(wedding.details(user, db))
    :gallery => :gowns(gallery.list(user, db, now, zone))
    :gown(id) => :gown(gallery.one(user, db, now, zone, id))
    :request => :request(asking.mine(user, db, now, zone))
    :removals => :removals(removal.count(user, db))
  }
}

// A refusal could give a secret away too.
type Outcome<E> = replied(Reply) | refused(E)

fn outcome<E>(ask: fn() -> Reply fails E) -> Outcome<E> {
  :replied(ask() catch refusal { return :refused(refusal) })
}

pub fn another_brides_details_change_no_reply(
  edit db: State,
  query: Query,
  user: User,
  now: Now,
  zone: ServerZone,
  other_id: Text,
  name: UserName,
  fitting: Fitting,
  history: History,
  her_requests: Requests,
  her_removals: Int,
) -> ProofOnly<Bool> fails nothing {
  claim result

  // A bride's rank is 0. This doesn't ask access.stet, or it would share a mistake there.
  if user.role != 0 or user.id == other_id { return proof_only(true) }

  before = outcome(() => reply_to(query, user, db, now, zone))
  db.names.put(other_id, name)
  db.fittings.put(other_id, Private(other_id, fitting))
  db.histories.put(other_id, Private(other_id, history))
  db.put_requests(other_id, her_requests)
  db.removals.put(other_id, her_removals)
  after = outcome(() => reply_to(query, user, db, now, zone))
  proof_only(identical(before, after))
}
