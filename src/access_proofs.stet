// The lemma behind a claim in access.stet.
part of access

// Picking a person's standings picks the same ones as picking their responses' numbers.
proof fn filters_alike(listing: Listing, author_id: Str, all: [Standing]) {
  require all.size <= listing.responses.size
  require every number, it in all { it.response == listing.responses[number] }

  claim identical(
    all.filter(it => it.response.author_id == author_id),
    range_list(0, all.size)
      .filter(number => listing.responses[number].author_id == author_id)
      .map(number => all[number]),
  )

  claim all.filter(it => it.response.author_id == author_id).map(it => it.response)
    == listing.responses[..all.size].filter(it => it.author_id == author_id)

  if all.size > 0 { filters_alike(listing, author_id, all[..all.size - 1]) }
}
