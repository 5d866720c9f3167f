// A gown's photo, which is shown in place of its sketch.
import calls
import server/backend { After, Request, Staff, Tx, User }
import server/backend_uploads { SavedFile }
import server/http
import ./access
import ./state { database, Photo, State }

data NewPhoto { gown_id: Text, photo: calls.Upload<8_000_000> }

NewPhoto is backend_uploads.Change {
  fn save(self, staff: Staff, edit db: State, edit tx: Tx, file: SavedFile) {
    var gown = access.gown(db, User.of_staff(staff), @gown_id)
    if not file.is_picture() { fail calls.invalid("Choose a JPEG, PNG or WebP picture.") }
    gown.photo = Photo { id: tx.new_id(), file }
    db.gowns.put(@gown_id, gown)
  }
}

export mutation set(
  _: Staff,
  gown_id: Text,
  photo: calls.Upload<8_000_000>,
) -> After<NewPhoto, ()> {
  run in background

  After(NewPhoto { gown_id, photo })
}

export mutation remove(_: Staff, edit db: State, gown_id: Text) {
  _ = db.gowns.update(gown_id, gown => { gown.photo = none })
}

pub fn send(caller: http.SignedIn<Text>, edit out: http.Stream, request: Request, id: Str) {
  folder = database.upload_folder()
  backend_uploads.send(request, caller, database.state(), folder, edit out, (db, user) => {
    access.gown(db, user, id).photo?.file else fail calls.not_found()
  })
}
