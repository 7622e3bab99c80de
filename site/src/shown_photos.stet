// The photos that a listing's screen has shown. A response is refused if one of them has gone.
import ../../src/listings

// A photo that goes from the screen stays in `ids` until the person has been told, since they may
// not have noticed.
pub helper shown_photos(listing_id: Text, on_screen: List<Text>) {
  pub var ids = List<Text>()

  pub fn catch_up() { @ids += on_screen.filter(it => not @ids.has(it)) }

  task follow_the_screen {
    restart on on_screen

    catch_up()
  }

  // A refusal can come before the screen has lost the photo, so this asks which are left.
  pub fn forget_removed() {
    latest = await Server.listings.one(listing_id)
    @ids.retain(it => latest.photo_ids.has(it))
  }
}
