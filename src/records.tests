import ./cast { sample_response }

fn bid(made_at: Moment, photo_ids: List<Text>?) -> Response {
  Response { ..sample_response(:dealers, 9_000), made_at, photo_ids }
}

// These are written out, since saved photos have ids of just this form.
const photos_by_age: [Str] = [
  "000999999999999-ffffffffffffffff",
  "001800000000000-ffffffffffffffff",
  "001800000000001-0000000000000000",
]

const sent_at = Moment.epoch() + Duration.from_ms(1_800_000_000_000)

test "a response that recorded no photos had those that were added up to its own time" {
  expect photos_by_age.map(it => bid(sent_at, none).was_sent_with(it)) == [true, true, false]
}

test "a response that recorded its photos had just those, whatever the clock said" {
  recorded = bid(sent_at, some([photos_by_age[2]]))
  expect photos_by_age.map(it => recorded.was_sent_with(it)) == [false, false, true]
}
