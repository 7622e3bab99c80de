// What the server saves, and the rules that it follows. Rows are held in memory, and each change is
// synced to a log on disk before the reply is sent.
import server/backend_uploads { SavedFile }
import server/members
import server/private_rows { Private }
import server/saved_state
import server/store
import ../share/posts { FieldId, Name, Post }
import ./records { Listing }
import ./roles { Role }
import ./rules { Actor }

// Show others this name, and not an email address.
pub data Person { name: Name, post: Post }

pub data OilField { name: Name, division: Name }

pub data ListingIndexes {
  open: store.Index<Moment>,  // by when it was listed
  open_in: store.Index<FieldId>,
  closed_in: store.Index<FieldId>,
  answered_by: store.Index<Text>,
}

pub ListingIndexes is store.Indexes<Text, Private<Listing>> {
  fn add_keys(edit self, _id: Text, stored: Private<Listing>) {
    spec saved = unsealed(stored)
    claim every field_id: Text {
      @open_in.has(field_id)
        == ((old @open_in).has(field_id) or (saved.stage is :open and saved.field_id == field_id))
    }

    claim every field_id: Text {
      @closed_in.has(field_id)
        == ((old @closed_in).has(field_id)
          or (saved.stage is not :open and saved.field_id == field_id))
    }

    listing = stored.read_for_index(@open)
    for response in listing.responses { @answered_by.add(response.author_id) }
    if listing.stage is :open {
      @open.add(listing.schedule.listed_at)
      @open_in.add(listing.field_id)
    } else {
      @closed_in.add(listing.field_id)
    }
  }
}

pub type State {
  pub people: store.Table<Text, Person> = store.Table(),        // by account id
  pub oil_fields: store.Table<Text, OilField> = store.Table(),  // by id

  // By id, which is the reference that people quote.
  pub listings: store.Table<Text, Private<Listing>, store.InMemory, ListingIndexes> = store.Table(),

  // By the listing's id, and then the photo's.
  pub photos: store.Table<(Text, Text), Private<SavedFile>> = store.Table(),
}

pub State is store.Tables

pub const database = saved_state.Database<State>.new()

// Users sign in with an email address that they've shown is theirs. Their session is in a cookie.
pub const store_options: saved_state.Options = saved_state.Options {
  members: members.Options {
    token_transport: :cookie,
    names: :confirmed_emails,
    // So that an admin who leaves can be removed by another.
    top_role: Role.admin.rank(),
  },
}

pub State is saved_state.Stored {
  keeps_members = true
  keeps_jobs = true
  keeps_files = true
  staff_role = Role.admin.rank()  // The lowest rank for an export that takes `Staff`.

  // This runs after every change, whichever mutation, job or sign-up made it. If a rule is broken,
  // nothing is saved.
  fn rules(before: State, after: State, edit tx: saved_state.Tx) {
    State { people, oil_fields, listings, photos } = after
    actor = Actor { id: tx.user_id, post: before.post_of(tx.user_id), now: tx.now }
    is_admin = tx.role >= Role.admin.rank()

    is_joining = people.all_changes(before.people, (id, was, person) => {
      id == tx.user_id and was is none and person?.post == :unplaced
    })

    kept_posts = tx.keeps_rule("only an admin gives out posts", is_admin or is_joining)
    proved require kept_posts

    fields_in_order =
      oil_fields.all_changes(before.oil_fields, (_, _, field) => is_admin and field is not none)
    kept_fields =
      tx.keeps_rule("only an admin edits the fields, and none is removed", fields_in_order)
    proved require kept_fields

    own_photos = photos.all_changes(before.photos, ((id, _), _, _) => {
      listings.get(id) is some(stored) and rules.may_change_photos(unsealed(stored), actor)
    })

    kept_photos = tx.keeps_rule("only its storekeeper changes an open listing's photos", own_photos)
    proved require kept_photos

    starts_properly = listings.all_changes(before.listings, (_, was, edited) => {
      edited is some(stored) and (was is not none or rules.starts_properly(unsealed(stored), actor))
    })

    kept_start = tx.keeps_rule(
      "a listing is started today by its storekeeper, and never removed",
      starts_properly,
    )
    proved require kept_start

    // The savings go by a row's owner, since head office can't always look inside it.
    filed_properly = listings.all_changes(before.listings, (_, _, edited) => {
      if edited is some(stored) { stored.owner == unsealed(stored).field_id } else { true }
    })

    kept_filing = tx.keeps_rule("a listing is filed under its own field", filed_properly)
    proved require kept_filing

    keeps_its_terms = all_edits(before, after, rules.keeps_its_terms)
    kept_terms = tx.keeps_rule("a listing's field and days never change", keeps_its_terms)
    proved require kept_terms

    fair_edit =
      all_edits(before, after, (was, edited) => rules.is_edited_fairly(was, edited, actor))
    kept_fair_edit = tx.keeps_rule(
      "only its storekeeper edits an item, while nobody waits or has had any",
      fair_edit,
    )
    proved require kept_fair_edit

    in_turn =
      all_edits(before, after, (was, edited) => rules.is_answered_in_turn(was, edited, actor))
    kept_in_turn =
      tx.keeps_rule("people answer as themselves, once a listing has reached them", in_turn)
    proved require kept_in_turn

    // A listing starts with no responses, so it's enough that no edit is the first to break this.
    one_each = all_edits(before, after, (was, edited) => {
      rules.has_one_waiting_each(edited) or not rules.has_one_waiting_each(was)
    })

    kept_one_each = tx.keeps_rule("a person has one waiting response to a listing", one_each)
    proved require kept_one_each

    intact = all_edits(before, after, rules.keeps_responses)
    kept_intact = tx.keeps_rule("a response is never reworded or removed", intact)
    proved require kept_intact

    kept_answered = tx.keeps_rule(
      "a response keeps the item that it answered",
      all_edits(before, after, rules.keeps_what_was_answered),
    )
    proved require kept_answered

    fair =
      all_edits(before, after, (was, edited) => rules.ends_responses_fairly(was, edited, actor))
    kept_fair = tx.keeps_rule("only its author or the storekeeper ends a response", fair)
    proved require kept_fair

    kept_reasons =
      tx.keeps_rule("a reason has something to read", all_edits(before, after, rules.gives_reasons))
    proved require kept_reasons

    kept_closed =
      tx.keeps_rule("a closed listing never changes", all_edits(before, after, rules.stays_closed))
    proved require kept_closed

    by_keeper =
      all_edits(before, after, (was, edited) => rules.is_closed_by_keeper(was, edited, actor))
    kept_by_keeper = tx.keeps_rule("only its storekeeper closes a listing", by_keeper)
    proved require kept_by_keeper

    kept_asking = tx.keeps_rule(
      "nobody asks for more than is left",
      all_edits(before, after, rules.asks_for_what_is_left),
    )
    proved require kept_asking

    kept_alone = tx.keeps_rule(
      "a release changes no other response",
      all_edits(before, after, rules.releases_alone),
    )
    proved require kept_alone

    kept_within = tx.keeps_rule(
      "no more is released than was listed",
      all_edits(before, after, rules.stays_within_the_lot),
    )
    proved require kept_within

    kept_agreed = tx.keeps_rule(
      "nobody gets more than they asked for, or fewer unless they agreed",
      all_edits(before, after, rules.gives_only_what_was_agreed),
    )
    proved require kept_agreed

    kept_share = tx.keeps_rule(
      "a release gives all that it can, for that share of the amount",
      all_edits(before, after, rules.gives_its_share),
    )
    proved require kept_share

    kept_open = tx.keeps_rule(
      "a listing is released just when the last of it goes",
      all_edits(before, after, rules.closes_with_the_last),
    )
    proved require kept_open

    company_first = all_edits(before, after, rules.puts_the_company_first)
    kept_company_first =
      tx.keeps_rule("no dealer gets what the company is waiting for", company_first)
    proved require kept_company_first

    in_order =
      all_edits(before, after, (was, edited) => rules.goes_to_first_in_line(was, edited, actor))
    kept_in_order = tx.keeps_rule("an item goes to the first in line", in_order)
    proved require kept_in_order

    only_sold = all_edits(before, after, (was, edited) => {
      rules.only_sells_to_dealers(was, edited, id => before.post_of(id))
    })

    kept_only_sold = tx.keeps_rule("a dealer only gets an item by a bid", only_sold)
    proved require kept_only_sold

    is_present = all_edits(before, after, (was, edited) => {
      rules.goes_to_someone_present(was, edited, tx.members, id => after.post_of(id))
    })

    kept_present = tx.keeps_rule("an item goes to someone who can sign in and see it", is_present)
    proved require kept_present

    has_record = listings.all_changes(before.listings, (id, was, edited) => {
      if was is some(earlier) and edited is some(later) {
        rules.records_photos(unsealed(earlier), unsealed(later), after.photo_ids(id))
      } else {
        true
      }
    })

    kept_record = tx.keeps_rule("a response records the photos that were there", has_record)
    proved require kept_record

    photos_stay = photos.all_changes(before.photos, ((id, photo_id), was, _) => {
      was is none
        or (listings.get(id) is some(stored) and rules.may_lose_photo(unsealed(stored), photo_id))
    })

    kept_staying =
      tx.keeps_rule("a photo stays if those who had it wait or were accepted", photos_stay)
    proved require kept_staying
  }
}

// Whether the rule holds for every listing that has been edited, as it was and as it is now.
fn all_edits(before: State, after: State, rule: fn(Listing, Listing) -> Bool) -> Bool {
  after.listings.all_changes(before.listings, (_, was, edited) => {
    if was is some(earlier) and edited is some(later) {
      rule(unsealed(earlier), unsealed(later))
    } else {
      true
    }
  })
}

// This tests nothing, so main.stet has a claim that lists who may call it.
pub fn unsealed<T>(stored: Private<T>) -> read T {
  from stored

  stored.read(private_rows.read_as(stored.owner)) else panic("that's its owner")
}

pub fn State.save_listing(edit self, id: Str, listing: Listing) {
  @listings.put(id, Private(listing.field_id, listing))
}

// The listing that has that id, for claims.
pub spec fn State.listing(self, id: Str) -> Listing? { unsealed(try @listings.row(id)) }

pub fn State.post_of(self, user_id: Str) -> Post {
  // The rules and the mutations both call this, so only this claim would notice a mistake in it.
  claim if @people.get(user_id) is some(person) {
    result == person.post
  } else {
    result is :unplaced
  }

  @people.get(user_id)?.post else :unplaced
}

// In the order that they were added.
pub fn State.photo_ids(self, id: Str) -> List<Text> {
  // The rules and the mutations both call this too.
  claim every photo_id: Text { result.has(photo_id) == @photos.has((id, photo_id)) }

  @photos.all().under(id).keys().map(key => key.1)
}

pub fn State.name_of(self, user_id: Str) -> Text { @people.get(user_id)?.name else "" }

pub fn State.oil_field(self, id: Str) -> OilField {
  @oil_fields.get(id) else panic("a field is never removed")
}

// The name of a post's field or firm, or "" if it has neither.
pub fn State.workplace(self, post: Post) -> Text {
  match post {
    :storekeeper(id) | :engineer(id) => @oil_field(id).name
    :dealer(firm) => firm
    :head_office | :unplaced => ""
  }
}
