// The crew's photos of what they found, and the designer's sketches.
import calls
import server/backend { After, Request, Tx, User }
import server/backend_uploads { SavedFile }
import server/http
import server/private_rows { Private }
import ./access
import ./card { Event, event }
import ./state { database, State, stamp }

// A question's screen loads all of its photos, often on a phone's connection.
const max_photos = 8

pub type Picture = calls.Upload<15_000_000>

pub data Photo { key id: Text, event: Event, may_remove: Bool }

export query list(user: User, db: State, id: Text) -> List<Photo> {
  access.photos(db, user, id).map(((photo_id, saved)) => {
    Photo {
      id: photo_id,
      event: event(db, saved.stamp),
      may_remove: access.may_remove(user, saved),
    }
  })
}

export mutation add(_user: User, id: Text, photo: Picture) -> After<NewPhoto, ()> {
  run in background

  After(NewPhoto { question_id: id, photo })
}

data NewPhoto { question_id: Text, photo: Picture }

NewPhoto is backend_uploads.Change {
  fn save(self, user: User, edit db: State, edit tx: Tx, file: SavedFile) {
    (viewer, _) = access.question(db, user, @question_id, :discuss)
    if not file.is_picture() {
      fail calls.invalid("Choose a JPEG, PNG, GIF or WebP picture.")
    }

    if db.photos.count_under(@question_id) >= max_photos {
      fail calls.invalid("A question can have up to {max_photos} photos.")
    }

    photo = state.Photo { stamp: stamp(tx), file }
    db.photos.insert((@question_id, tx.new_id()), Private(viewer.shop_id(), photo))
  }
}

export mutation remove(user: User, edit db: State, id: Text, photo_id: Text) {
  if not access.may_remove(user, access.photo(db, user, id, photo_id)) {
    fail calls.forbidden("Only a manager, or whoever added a photo, can remove it.")
  }

  db.photos.remove((id, photo_id))
}

pub fn send(
  caller: http.SignedIn<Text>,
  edit out: http.Stream,
  request: Request,
  id: Str,
  photo_id: Str,
) {
  folder = database.upload_folder()
  backend_uploads.send(request, caller, database.state(), folder, edit out, (db, user) => {
    access.photo(db, user, id, photo_id).file
  })
}
