// How a storekeeper describes what's spare.

pub table Category | title: Str | plural: Str {
  pump             | "Pump"     | "Pumps"
  valve            | "Valve"    | "Valves"
  pipe             | "Pipe"     | "Pipe"
  other            | "Other"    | "Other"
}

pub table Condition | title: Str {
  unused            | "Unused"
  overhauled        | "Overhauled"
  used              | "Used, working"
  needs_repair      | "Needs repair"
}

pub table Unit | one: Str | several: Str {
  units        | "unit"   | "units"
  joints       | "joint"  | "joints"
  feet         | "foot"   | "feet"
  meters       | "meter"  | "meters"
}

pub type Title = Text
  where not it.is_blank() and it.char_count() <= 120, "Say what it is, in up to 120 characters."

pub type Quantity = Int where 1 <= it <= 1_000_000, "Enter a whole number from 1 to 1,000,000."
pub type Location = Text where it.char_count() <= 120, "Keep this to 120 characters."
pub type Note = Text where it.char_count() <= 2_000, "Keep this to 2,000 characters."

pub type Reason = Text
  where not it.is_blank() and it.char_count() <= 2_000, "Give a reason, in up to 2,000 characters."

pub const max_photos = 6

// One lot, which several takers may share. Everyone who can see its listing sees all of this.
pub data Item {
  title: Title,
  category: Category,
  condition: Condition,
  quantity: Quantity = 1,
  unit: Unit = :units,
  location: Location = "",
  description: Note = "",
}

// As in "120 joints".
pub fn Unit.count(self, quantity: Int) -> Text { quantity.with_noun(@one, @several) }

pub fn Item.lot(self) -> Text { @unit.count(@quantity) }

// As in "20 of 120 joints left", once some of several have gone.
pub fn Item.stock(self, left: Int) -> Text {
  if left == @quantity or @quantity == 1 { return @lot() }
  "{left.with_commas()} of {@lot()} left"
}
