// What the server saves, and the rules that it follows. Rows are held in memory, and each change is
// synced to a log on disk before the reply is sent.
import server/backend_uploads { SavedFile }
import server/members
import server/private_rows { Private }
import server/saved_state { Tx }
import server/store
import ../share/posts { FieldId, Name, Post }
import ./records { Listing }
import ./roles { Role }
import ./rules { Actor }

// Show others this name, and not an email address.
pub data Person { name: Name, post: Post }

pub data OilField { name: Name, division: Name }

pub data ListingIndexes {
  open: store.Index<Moment>,  // by when it was listed
  open_in: store.Index<FieldId>,
  closed_in: store.Index<FieldId>,
  answered_by: store.Index<Text>,
}

pub ListingIndexes is store.Indexes<Text, Private<Listing>> {
  fn add_keys(edit self, _id: Text, stored: Private<Listing>) {
    spec saved = unsealed(stored)
    claim every field_id: Text {
      @open_in.has(field_id)
        == ((old @open_in).has(field_id) or (saved.stage is :open and saved.field_id == field_id))
    }

    claim every field_id: Text {
      @closed_in.has(field_id)
        == ((old @closed_in).has(field_id)
          or (saved.stage is not :open and saved.field_id == field_id))
    }

    listing = stored.read_for_index(@open)
    for response in listing.responses { @answered_by.add(response.author_id) }
    if listing.stage is :open {
      @open.add(listing.schedule.listed_at)
      @open_in.add(listing.field_id)
    } else {
      @closed_in.add(listing.field_id)
    }
  }
}

pub type State {
  pub people: store.Table<Text, Person> = store.Table(),        // by account id
  pub oil_fields: store.Table<Text, OilField> = store.Table(),  // by id

  // By id, which is the reference that people quote.
  pub listings: store.Table<Text, Private<Listing>, store.InMemory, ListingIndexes> = store.Table(),

  // By the listing's id, and then the photo's.
  pub photos: store.Table<(Text, Text), Private<SavedFile>> = store.Table(),
}

pub State is store.Tables

pub const database = saved_state.Database<State>.new()

// Users sign in with an email address that they've shown is theirs. Their session is in a cookie.
pub const store_options: saved_state.Options = saved_state.Options {
  members: members.Options {
    token_transport: :cookie,
    names: :confirmed_emails,
    // So that an admin who leaves can be removed by another.
    top_role: Role.admin.rank(),
  },
}

pub State is saved_state.Stored {
  keeps_members = true
  keeps_jobs = true
  keeps_files = true
  staff_role = Role.admin.rank()  // The lowest rank for an export that takes `Staff`.

  // This runs after every change, whichever mutation, job or sign-up made it. If a rule is broken,
  // nothing is saved. `keeps_rule` tests a rule then, and the line after it has that rule proved of
  // every change that the code can make.
  fn rules(before: State, after: State, edit tx: Tx) {
    // A new table won't compile until it's listed here, so give it rules too.
    State { people, oil_fields, listings: _, photos: _ } = after
    is_admin = tx.role >= Role.admin.rank()

    // Keep at least one rule in this function itself. Only then does Stet prove those of the
    // functions that it calls for each change, and not for any two states at all.
    var kept = tx.keeps_rule(
      "only an admin gives out posts",
      is_admin or people.all_changes(before.people, (id, was, person) => {
        id == tx.user_id and was is none and person?.post == :unplaced  // They've just joined.
      }),
    )
    proved require kept

    kept = tx.keeps_rule(
      "only an admin edits the fields, and none is removed",
      oil_fields.all_changes(before.oil_fields, (_, _, field) => is_admin and field is not none),
    )
    proved require kept

    actor = Actor { id: tx.user_id, post: before.post_of(tx.user_id), now: tx.now }
    guard_listings(before, after, actor, edit tx)
    guard_responses(before, after, actor, edit tx)
    guard_endings(before, after, actor, edit tx)
    guard_releases(before, after, actor, edit tx)
    guard_photos(before, after, actor, edit tx)
  }
}

// ## The rules on listings
// What each one tests is in rules.stet, in the same groups and order.

fn guard_listings(before: State, after: State, actor: Actor, edit tx: Tx) {
  var kept = tx.keeps_rule(
    "a listing is started today by its storekeeper, and never removed",
    after.listings.all_changes(before.listings, (_, was, edited) => {
      edited is some(stored) and (was is not none or rules.starts_properly(unsealed(stored), actor))
    }),
  )
  proved require kept

  // The savings go by a row's owner, since head office can't always look inside it.
  kept = tx.keeps_rule(
    "a listing is filed under its own field",
    after.listings.all_changes(before.listings, (_, _, edited) => {
      if edited is some(stored) { stored.owner == unsealed(stored).field_id } else { true }
    }),
  )
  proved require kept

  kept = tx.keeps_rule(
    "a listing's field and days never change",
    all_edits(before, after, rules.keeps_its_terms),
  )
  proved require kept

  kept = tx.keeps_rule(
    "only its storekeeper edits an item, while nobody waits or has had any",
    all_edits(before, after, (was, edited) => rules.is_edited_fairly(was, edited, actor)),
  )
  proved require kept

  kept =
    tx.keeps_rule("a closed listing never changes", all_edits(before, after, rules.stays_closed))
  proved require kept
}

fn guard_responses(before: State, after: State, actor: Actor, edit tx: Tx) {
  var kept = tx.keeps_rule(
    "people answer as themselves, once a listing has reached them",
    all_edits(before, after, (was, edited) => rules.is_answered_in_turn(was, edited, actor)),
  )
  proved require kept

  kept = tx.keeps_rule(
    "nobody asks for more than is left",
    all_edits(before, after, rules.asks_for_what_is_left),
  )
  proved require kept

  // A listing starts with no responses, so it's enough that no edit is the first to break this.
  kept = tx.keeps_rule(
    "a person has one waiting response to a listing",
    all_edits(before, after, (was, edited) => {
      rules.has_one_waiting_each(edited) or not rules.has_one_waiting_each(was)
    }),
  )
  proved require kept

  kept = tx.keeps_rule(
    "a response is never reworded or removed",
    all_edits(before, after, rules.keeps_responses),
  )
  proved require kept

  kept = tx.keeps_rule(
    "a response keeps the item that it answered",
    all_edits(before, after, rules.keeps_what_was_answered),
  )
  proved require kept
}

// Who may end a response or close a listing, whether or not that's by a release.
fn guard_endings(before: State, after: State, actor: Actor, edit tx: Tx) {
  var kept = tx.keeps_rule(
    "only its author or the storekeeper ends a response",
    all_edits(before, after, (was, edited) => rules.ends_responses_fairly(was, edited, actor)),
  )
  proved require kept

  kept =
    tx.keeps_rule("a reason has something to read", all_edits(before, after, rules.gives_reasons))
  proved require kept

  kept = tx.keeps_rule(
    "only its storekeeper closes a listing",
    all_edits(before, after, (was, edited) => rules.is_closed_by_keeper(was, edited, actor)),
  )
  proved require kept
}

fn guard_releases(before: State, after: State, actor: Actor, edit tx: Tx) {
  var kept = tx.keeps_rule(
    "a release changes no other response",
    all_edits(before, after, rules.releases_alone),
  )
  proved require kept

  kept = tx.keeps_rule(
    "no more is released than was listed",
    all_edits(before, after, rules.stays_within_the_lot),
  )
  proved require kept

  kept = tx.keeps_rule(
    "nobody gets more than they asked for, or fewer unless they agreed",
    all_edits(before, after, rules.gives_only_what_was_agreed),
  )
  proved require kept

  kept = tx.keeps_rule(
    "a release gives all that it can, for that share of the amount",
    all_edits(before, after, rules.gives_its_share),
  )
  proved require kept

  kept = tx.keeps_rule(
    "a listing is released just when the last of it goes",
    all_edits(before, after, rules.closes_with_the_last),
  )
  proved require kept

  kept = tx.keeps_rule(
    "no dealer gets what the company is waiting for",
    all_edits(before, after, rules.puts_the_company_first),
  )
  proved require kept

  kept = tx.keeps_rule(
    "an item goes to the first in line",
    all_edits(before, after, (was, edited) => rules.goes_to_first_in_line(was, edited, actor)),
  )
  proved require kept

  kept = tx.keeps_rule(
    "a dealer only gets an item by a bid",
    all_edits(before, after, (was, edited) => {
      rules.only_sells_to_dealers(was, edited, id => before.post_of(id))
    }),
  )
  proved require kept

  kept = tx.keeps_rule(
    "an item goes to someone who can sign in and see it",
    all_edits(before, after, (was, edited) => {
      rules.goes_to_someone_present(was, edited, tx.members, id => after.post_of(id))
    }),
  )
  proved require kept
}

fn guard_photos(before: State, after: State, actor: Actor, edit tx: Tx) {
  var kept = tx.keeps_rule(
    "only its storekeeper changes an open listing's photos",
    after.photos.all_changes(before.photos, ((id, _), _, _) => {
      after.listings.get(id) is some(stored) and rules.may_change_photos(unsealed(stored), actor)
    }),
  )
  proved require kept

  kept = tx.keeps_rule(
    "a response records the photos that were there",
    after.listings.all_changes(before.listings, (id, was, edited) => {
      if was is some(earlier) and edited is some(later) {
        rules.records_photos(unsealed(earlier), unsealed(later), after.photo_ids(id))
      } else {
        true
      }
    }),
  )
  proved require kept

  kept = tx.keeps_rule(
    "a photo stays if those who had it wait or were accepted",
    after.photos.all_changes(before.photos, ((id, photo_id), was, _) => {
      was is none
        or (after.listings.get(id) is some(stored)
          and rules.may_lose_photo(unsealed(stored), photo_id))
    }),
  )
  proved require kept
}

// Whether the rule holds for every listing that has been edited, as it was and as it is now.
fn all_edits(before: State, after: State, rule: fn(Listing, Listing) -> Bool) -> Bool {
  after.listings.all_changes(before.listings, (_, was, edited) => {
    if was is some(earlier) and edited is some(later) {
      rule(unsealed(earlier), unsealed(later))
    } else {
      true
    }
  })
}

// ## Reading and saving rows

// This tests nothing, so main.stet has a claim that lists who may call it.
pub fn unsealed<T>(stored: Private<T>) -> read T {
  from stored

  stored.read(private_rows.read_as(stored.owner)) else panic("that's its owner")
}

pub fn State.save_listing(edit self, id: Str, listing: Listing) {
  @listings.put(id, Private(listing.field_id, listing))
}

// The listing that has that id, for claims.
pub spec fn State.listing(self, id: Str) -> Listing? { unsealed(try @listings.row(id)) }

pub fn State.post_of(self, user_id: Str) -> Post {
  // The rules and the mutations both call this, so only this claim would notice a mistake in it.
  claim if @people.get(user_id) is some(person) {
    result == person.post
  } else {
    result is :unplaced
  }

  @people.get(user_id)?.post else :unplaced
}

// In the order that they were added.
pub fn State.photo_ids(self, id: Str) -> List<Text> {
  // The rules and the mutations both call this too.
  claim every photo_id: Text { result.has(photo_id) == @photos.has((id, photo_id)) }

  @photos.all().under(id).keys().map(key => key.1)
}

pub fn State.name_of(self, user_id: Str) -> Text { @people.get(user_id)?.name else "" }

pub fn State.oil_field(self, id: Str) -> OilField {
  @oil_fields.get(id) else panic("a field is never removed")
}

// The name of a post's field or firm, or "" if it has neither.
pub fn State.workplace(self, post: Post) -> Text {
  match post {
    :storekeeper(id) | :engineer(id) => @oil_field(id).name
    :dealer(firm) => firm
    :head_office | :unplaced => ""
  }
}
