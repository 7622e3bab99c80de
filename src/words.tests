import calls { Edit }
import server/scenarios { anonymous }
import ../share/posts { Post }
import ./account { signed_in }
import ./cast { decline, list_item, new_cast, pump, respond, withdraw }
import ./listings
import ./main { play }
import ./oil_fields { add_field }
import ./people { Invitation, give_post }

// Direction marks, a soft hyphen, Hangul fillers, a Braille blank, a control, and a lone accent.
const unreadable: List<Text> = [
  "\u{200e} \u{202e}",
  "\u{ad}",
  "\u{3164}\u{115f}\u{ffa0}",
  "\u{2800}",
  "\u{1}",
  "\u{301}",
  "-",
]

expect not has_words(unreadable[each(0..unreadable.size)])
expect has_words(each("No", "7", "\u{200f}لا", "不要", "नहीं", "- x"))

test "whatever has to be given is refused unless it has something to read" with scenarios {
  play(() => {
    (cast, admin) = (new_cast(), signed_in("admin"))
    (asked, unasked) = (list_item(cast.sam), list_item(cast.sam))
    respond(cast.eve, asked, 100)
    for text in unreadable {
      expect decline(cast.sam, asked, 0, text) fails e and e.message == "Give a reason."
      expect withdraw(cast.sam, asked, text) fails e and e.message == "Give a reason."
      expect respond(cast.gus, asked, 100, note: text) fails e
        and e.message == "Say which purchase this would avoid."

      expect list_item(cast.sam, pump(text)) fails e and e.message == "Say what it is."
      expect cast.sam.send(Server.listings.update(unasked, Edit.of(pump(), pump(text)))) fails e
        and e.message == "Say what it is."

      joining = Server.account.join(text, "bo@example.com", "a-password", none)
      expect anonymous().send(joining) fails e and e.message == "Enter a name."
      invitation = Invitation { name: text, email: "bo@example.com", post: :unplaced }
      expect admin.send(Server.people.invite(invitation)) fails e and e.message == "Enter a name."
      expect give_post(admin, "dee", Post.dealer(text)) fails e
        and e.message == "Enter the firm's name."
      expect add_field(text, "Permian") fails e and e.message == "Enter a name."
      expect add_field("Tern", text) fails e and e.message == "Enter the division's name."
    }
  })
}
