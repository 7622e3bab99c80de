// Photos of an item, which are shown to just those who can see its listing.
import calls { Upload }
import codec
import server/backend { After, Request, Tx, User }
import server/backend_uploads { SavedFile }
import server/http
import server/private_rows { Private }
import ../share/items { max_photos }
import ./access
import ./records
import ./rules
import ./state { State, database }

export mutation add(_user: User, id: Text, photo: Upload<5_000_000>) -> After<NewPhoto, ()> {
  run in background

  After(NewPhoto { id, suffix: codec.hex(Random.bytes(8)), photo })
}

data NewPhoto { id: Text, suffix: Text, photo: Upload<5_000_000> }

NewPhoto is backend_uploads.Change {
  fn save(self, _user: User, edit db: State, edit tx: Tx, file: SavedFile) {
    listing = access.listing_to_keep(db, tx, @id)
    if not file.is_picture() {
      fail calls.invalid("That isn't a JPEG, PNG, GIF or WebP picture.")
    }

    if db.photos.count_under(@id) >= max_photos {
      fail calls.invalid("A listing can have up to {max_photos} photos.")
    }

    // The time keeps a listing's photos in the order that they were added.
    photo_id = "{records.photo_stamp(tx.now)}-{@suffix}"
    db.photos.insert((@id, photo_id), Private(listing.field_id, file))
  }
}

export mutation remove(edit db: State, edit tx: Tx, id: Text, photo_id: Text) {
  spec found = old db.listing(id)
  claim succeeds
    == (found is some(it)
      and it.stage is :open
      and old db.post_of(tx.user_id) == :storekeeper(it.field_id)
      and (rules.may_lose_photo(it, photo_id) or not (old db).photos.has((id, photo_id))))
  claim if succeeds { not db.photos.has((id, photo_id)) }

  listing = access.listing_to_keep(db, tx, id)
  if not db.photos.has((id, photo_id)) { return }
  if listing.responses.any(it => it.status is :accepted(_) and it.was_sent_with(photo_id)) {
    fail calls.invalid(
      "Some of this lot has gone to someone who responded while this photo was here, so it can't be removed."
    )
  }

  if listing.responses.any(it => it.status is :waiting and it.was_sent_with(photo_id)) {
    fail calls.invalid(
      "Someone is waiting who responded while this photo was here, so it can't be removed now."
    )
  }

  db.photos.remove((id, photo_id))
}

pub fn send(
  caller: http.SignedIn<Text>,
  edit out: http.Stream,
  request: Request,
  id: Str,
  photo_id: Str,
) {
  (now, folder) = (Clock.now(), database.upload_folder())
  backend_uploads.send(request, caller, database.state(), folder, edit out, (db, user) => {
    access.photo(db, access.viewer(db, user, now), id, photo_id) else fail access.no_such_listing()
  })
}
