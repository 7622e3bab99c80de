// A person's post is their job here. It alone decides which listings they see, and what they may
// do.

pub type Name = Text
  where not it.is_blank() and it.char_count() <= 100, "Enter a name of up to 100 characters."

pub type FieldId = Text

pub type Post =
  | unplaced  // Someone who has joined, and is waiting for an admin.
  | storekeeper(FieldId)
  | engineer(FieldId)
  | head_office
  | dealer(Name)  // With the name of their firm.

pub table Post.title(self) -> Str {
  :unplaced       => "No post yet"
  :storekeeper(_) => "Storekeeper"
  :engineer(_)    => "Engineer"
  :head_office    => "Head office"
  :dealer(_)      => "Dealer"
}

pub fn Post.field_id(self) -> FieldId? {
  match self {
    :storekeeper(id) | :engineer(id) => id
    else => none
  }
}
