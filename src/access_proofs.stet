// The lemmas behind the claims in access.stet.
part of access

// Picking a person's standings picks the same ones as picking their responses' numbers.
proof fn filters_alike(listing: Listing, author_id: Str, all: [Standing]) {
  require all.size <= listing.responses.size
  require every number, it in all { it.response == listing.responses[number] }

  claim identical(
    all.filter(it => it.response.author_id == author_id),
    range_list(0, all.size)
      .filter(number => listing.responses[number].author_id == author_id)
      .map(number => all[number]),
  )

  claim all.filter(it => it.response.author_id == author_id).map(it => it.response)
    == listing.responses[..all.size].filter(it => it.author_id == author_id)

  if all.size > 0 { filters_alike(listing, author_id, all[..all.size - 1]) }
}

// Whether the rows are all of those fields' open or closed listings, once each, and no others.
spec fn are_just(
  rows: [(Text, Private<Listing>)],
  db: State,
  field_ids: [FieldId],
  is_closed: Bool,
) -> Bool {
  rows.all_distinct(row => row.0)
    and every (id, stored) in rows {
      identical(db.listings.row(id), some(stored))
        and is_among(unsealed(stored), field_ids, is_closed)
    }
    and every id: Text {
      if db.listings.row(id) is some(stored) and is_among(unsealed(stored), field_ids, is_closed) {
        any row in rows { row.0 == id }
      }
    }
}

spec fn is_among(listing: Listing, field_ids: [FieldId], is_closed: Bool) -> Bool {
  field_ids.has(listing.field_id) and (listing.stage is not :open) == is_closed
}

// Two lists that have the same rows, and no id twice, differ only in their order.
proof fn same_rows<T: Exact>(one: [(Text, T)], other: [(Text, T)]) {
  require one.all_distinct(row => row.0) and other.all_distinct(row => row.0)
  require every row in one {
    any found in other { identical(found, row) }
  }

  require every row in other {
    any found in one { identical(found, row) }
  }

  claim is_permutation(one, other)
}
