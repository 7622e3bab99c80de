// The mail that tells a storekeeper of a new response, and its author what has come of it. A mail
// only names the item and links to it, so amounts and reasons stay behind the sign-in.
import error
import json { Json }
import smtp
import server/backend { Tx }
import server/jobs
import server/mail
import ./access
import ./mail_settings
import ./records { Listing }
import ./standings
import ./state { State, database }

data Notice {
  user_id: Text,
  listing_id: Text,
  title: Text,
  news: Text,
  is_about_another: Bool = false,  // Its news is of someone else's response.
}

Notice is Json { is_saved = true }

data Notices {}

Notices is jobs.Queue {
  name = "notices"
  Value = Notice
}

pub fn tell_keepers(db: State, edit tx: Tx, id: Str, listing: Listing, news: Str) {
  for row in db.people.all() {
    if row.value().post == :storekeeper(listing.field_id) {
      tell(db, edit tx, row.key(), id, listing, news, is_about_another: true)
    }
  }
}

// Tells each person whose response has just been ended by the storekeeper, or has just stopped
// fitting. What's left never grows, so that happens to a response once.
pub fn tell_authors(db: State, edit tx: Tx, id: Str, was: Listing, edited: Listing) {
  (was_left, left) = (was.left(), edited.left())
  for standing in standings.of(edited) {
    if was.responses[standing.number].status is not :waiting { continue }
    noun = standing.response.circle.response_noun()
    want = standing.response.want
    news = match standing.fate {
      :waiting if want.fits(was_left) and not want.fits(left) =>
        "Your {noun} is for more than is left"
      :waiting | :taken_back => continue
      :accepted => "Your {noun} was accepted"
      :declined => "Your {noun} was declined"
      :outranked => "The item went to someone else"
      :withdrawn => "The item was withdrawn"
    }

    tell(db, edit tx, standing.response.author_id, id, edited, news)
  }
}

fn tell(
  db: State,
  edit tx: Tx,
  user_id: Str,
  id: Str,
  listing: Listing,
  news: Str,
  is_about_another: Bool = false,
) {
  if not access.is_shown_to(listing, db.post_of(user_id), tx.now) { return }
  Notices {}.add(edit tx, user_id, Notice {
    user_id,
    listing_id: id,
    title: listing.item.title,
    news,
    is_about_another,
  })
}

// Sends the notices until the server stops.
pub fn send_all() {
  Notices {}.run_calls(database, :one_peer, job => send(job.value, job.idempotency_key))
}

// A notice may have waited for days, so this goes by how things stand now.
fn may_go(notice: Notice) -> Bool {
  Notice { user_id, listing_id, is_about_another, .. } = notice
  (db, accounts) = (database.state(), database.members())
  access.may_be_mailed(db, accounts, Clock.now(), user_id, listing_id, is_about_another)
}

fn send(notice: Notice, key: Str) {
  claim before mail.try_send_smtp_if {
    last access.may_be_mailed(
      user_id: notice.user_id,
      id: notice.listing_id,
      is_about_another: notice.is_about_another,
    ) returned true
  }

  // The board works without mail, and account_mail has logged what's wrong with the settings.
  (mailer, site_url) = (mail_settings.mailer(), mail_settings.site_url()) catch _ { return }
  member = database.members().get(notice.user_id) else return
  if not may_go(notice) { return }

  address =
    smtp.Address.parse_international(member.name) else fail jobs.give_up(error.other("bad address"))
  link: Href = "{site_url}/listings/{notice.listing_id}"
  message = smtp.Mail {
    sender: smtp.Mailbox { name: "Our Own Fields First", address: mailer.sender },
    to: [smtp.Mailbox { name: "", address }],
    subject: "{notice.news} ({notice.listing_id})",
    text: "{notice.news}: {notice.title}\n\n{link}\n",
  }

  // A relay can be slow, so this asks again just before the mail is completed. If the answer has
  // changed, the relay discards it, and the next try drops it.
  jobs.require_sent(mail.try_send_smtp_if(mailer.relay, key, message, () => may_go(notice)))
}
