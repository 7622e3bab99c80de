// Finds the listings that the yard and the savings are drawn from. They stay sealed, so it takes
// access.stet to look inside one.
import server/private_rows { Private }
import ../share/posts { FieldId, Post }
import ./access { Viewer, may_oversee }
import ./records { Listing }
import ./state { State, unsealed }

// The open or the closed listings of the fields that the viewer oversees.
pub fn listings(db: State, viewer: Viewer, is_closed: Bool) -> List<(Text, Private<Listing>)> {
  claim succeeds == (viewer.post is :storekeeper(_) | :head_office)
  claim if succeeds { is_permutation(result, yard_of(db, viewer.post, is_closed)) }

  field_ids = access.overseen_fields(db, viewer)
  var rows = List<(Text, Private<Listing>)>()
  for done, field_id in field_ids {
    invariant are_just(rows, db, field_ids[..done], is_closed)

    rows.append(listings_of(db, field_id, is_closed))
  }

  prove every (_, stored) in rows { is_in_yard(db, viewer.post, unsealed(stored), is_closed) }
  proof same_rows(rows, yard_of(db, viewer.post, is_closed))
  rows
}

fn listings_of(db: State, field_id: FieldId, is_closed: Bool) -> List<(Text, Private<Listing>)> {
  claim are_just(result, db, [field_id], is_closed)

  if is_closed {
    db.listings.all_with_key(it => it.closed_in, field_id).to_list()
  } else {
    db.listings.all_with_key(it => it.open_in, field_id).to_list()
  }
}

// ## What the list has to have
// Only claims and proofs use these.

// The open or the closed listings that someone in that post oversees.
pub spec fn yard_of(db: State, post: Post, is_closed: Bool) -> [(Text, Private<Listing>)] {
  db.listings.entries().filter(row => is_in_yard(db, post, unsealed(row.1), is_closed))
}

spec fn is_in_yard(db: State, post: Post, listing: Listing, is_closed: Bool) -> Bool {
  may_oversee(listing, post)
    and (listing.stage is not :open) == is_closed
    and (post is not :head_office or db.oil_fields.has(listing.field_id))
}

// Whether the rows are all of those fields' open or closed listings, once each, and no others.
spec fn are_just(
  rows: [(Text, Private<Listing>)],
  db: State,
  field_ids: [FieldId],
  is_closed: Bool,
) -> Bool {
  rows.all_distinct(row => row.0)
    and every (id, stored) in rows {
      identical(db.listings.row(id), some(stored))
        and is_among(unsealed(stored), field_ids, is_closed)
    }
    and every id: Text {
      if db.listings.row(id) is some(stored) and is_among(unsealed(stored), field_ids, is_closed) {
        any row in rows { row.0 == id }
      }
    }
}

spec fn is_among(listing: Listing, field_ids: [FieldId], is_closed: Bool) -> Bool {
  field_ids.has(listing.field_id) and (listing.stage is not :open) == is_closed
}

// Two lists that have the same rows, and no id twice, differ only in their order.
proof fn same_rows<T: Exact>(one: [(Text, T)], other: [(Text, T)]) {
  require one.all_distinct(row => row.0) and other.all_distinct(row => row.0)
  require every row in one {
    any found in other { identical(found, row) }
  }

  require every row in other {
    any found in one { identical(found, row) }
  }

  claim is_permutation(one, other)
}
