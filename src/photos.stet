// Photos of an item, which are shown to just those who can see its listing.
import calls { Upload }
import codec
import server/backend { After, Request, Tx, User }
import server/backend_uploads { SavedFile }
import server/http
import server/private_rows { Private }
import ../share/items { max_photos }
import ./access
import ./records
import ./state { State, database }

export mutation add(_user: User, id: Text, photo: Upload<5_000_000>) -> After<NewPhoto, ()> {
  run in background

  After(NewPhoto { id, suffix: codec.hex(Random.bytes(8)), photo })
}

data NewPhoto { id: Text, suffix: Text, photo: Upload<5_000_000> }

NewPhoto is backend_uploads.Change {
  fn save(self, _user: User, edit db: State, edit tx: Tx, file: SavedFile) {
    listing = access.listing_to_keep(db, tx, @id)
    if not file.is_picture() {
      fail calls.invalid("That isn't a JPEG, PNG, GIF or WebP picture.")
    }

    if db.photos.count_under(@id) >= max_photos {
      fail calls.invalid("A listing can have up to {max_photos} photos.")
    }

    // The time keeps a listing's photos in the order that they were added.
    photo_id = "{records.photo_stamp(tx.now)}-{@suffix}"
    db.photos.insert((@id, photo_id), Private(listing.field_id, file))
  }
}

export mutation remove(edit db: State, edit tx: Tx, id: Text, photo_id: Text) {
  _ = access.listing_to_keep(db, tx, id)
  db.photos.remove((id, photo_id))
}

pub fn send(
  caller: http.SignedIn<Text>,
  edit out: http.Stream,
  request: Request,
  id: Str,
  photo_id: Str,
) {
  (now, folder) = (Clock.now(), database.upload_folder())
  backend_uploads.send(request, caller, database.state(), folder, edit out, (db, user) => {
    access.photo(db, access.viewer(db, user, now), id, photo_id) else fail access.no_such_listing()
  })
}
