import time

fn at(text: Str) -> Moment { time.parse(text) else panic("that's a time") }

test "a circle is reached when the days before it have run out, and not a moment sooner" {
  schedule = Schedule { listed_at: at("2028-02-20T23:30:00Z"), field_days: 10, company_days: 30 }
  expect schedule.reach(at("2028-03-01T23:29:59.999Z")) is :field
  expect schedule.reach(at("2028-03-01T23:30:00Z")) is :company
  expect schedule.reach(at("2028-03-31T23:29:59.999Z")) is :company
  expect schedule.reach(at("2028-03-31T23:30:00Z")) is :dealers
  expect schedule.reach(at("9999-12-31T00:00:00Z")) is :dealers
}

test "a circle with no days is passed at once" {
  now = at("2027-03-01T09:00:00Z")
  expect Schedule { listed_at: now, field_days: 0, company_days: 5 }.reach(now) is :company
  expect Schedule { listed_at: now, field_days: 0, company_days: 0 }.reach(now) is :dealers
  expect Schedule { listed_at: now, field_days: 5, company_days: 0 }.reach(now) is :field
}

test "a clock that's set back keeps a listing within its field" {
  schedule = Schedule { listed_at: at("2027-03-01T09:00:00Z"), field_days: 0, company_days: 0 }
  expect schedule.reach(at("2027-02-01T09:00:00Z")) is :field
}
