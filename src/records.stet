// A listing, as it's saved.
import ../share/circles { Schedule }
import ../share/items { Item }
import ../share/posts { FieldId }

pub data Listing { field_id: FieldId, listed_by: Text, schedule: Schedule, item: Item }
