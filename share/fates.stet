// What has become of a request or a bid.

pub table Fate | title: Str {
  waiting      | "Waiting"
  taken_back   | "Taken back"
  declined     | "Declined"
  accepted     | "Accepted"
  outranked    | "Went to another"
  withdrawn    | "Item withdrawn"
}
