// Where an engineer requests an item or a dealer bids, and sees what has come of that. Someone who
// now has another post can still take back what they sent.
import calls
import locale
import widgets/dialog
import ../../share/items { Item, Note, Unit }
import ../../share/money { Amount }
import ../../share/portions { Want }
import ../../src/entries { Entry }
import ../../src/listings { ListingPage }
import ../../src/responses
import ./entry_views { EditedNote, FateBadge, Quote, dollars, kind_of, wanted }
import ./layout { Field }

pub view RespondPanel(page: ListingPage) {
  // A photo that goes from the screen stays in this until they've been told, since they may not
  // have noticed.
  var shown_photos = List<Text>()

  // Being accepted ends a change that they've begun, and they get a fresh form to ask for more.
  <RespondCard key={page.subject.accepted} page={page} shown_photos={edit @shown_photos}/>
}

// What gives the form's numbers and words their meaning. None of them is kept if this changes.
data Basis { unit: Unit, is_single: Bool, is_dealer: Bool, may_answer: Bool }

view RespondCard(page: ListingPage, edit shown_photos: List<Text>) {
  live decision = calls.deciding_on(page.subject)
  live may_answer = page.part is :responder
  live is_dealer = page.circle is :dealers
  live basis = Basis {
    unit: page.item.unit,
    is_single: page.item.quantity == 1,
    is_dealer: @is_dealer,
    may_answer: @may_answer,
  }

  var has_begun = false    // They've entered something, or pressed Change.
  var is_changing = false
  var was_emptied = false  // What they had begun was for another basis.
  var form_key = 0

  // After a reload or Back, Stet puts typing back in a form that has the same key. What it was
  // typed for would be forgotten, so no two forms share a key, and the typing is only quoted.
  fn reset_form() {
    (@has_begun, @is_changing, @was_emptied) = (false, false, false)
    @form_key = Random.below(1 << 50)
  }

  // The server can't draw a screen that has a random number in a var's first value.
  task pick_first_key { reset_form() }

  task follow_basis {
    restart on @basis

    if @has_begun { (@has_begun, @is_changing, @was_emptied) = (false, false, true) }
  }

  fn note_photos() {
    @shown_photos += page.photo_ids.filter(it => not @shown_photos.has(it))
  }

  task follow_photos {
    restart on page.photo_ids

    note_photos()
  }

  fn send(want: Want, amount: Amount, note: Note) {
    note_photos()
    await Server.responses.send(@decision.seen, @shown_photos, want, amount, note) catch refusal {
      // The refusal can come before the screen has caught up, so this asks which photos are left.
      if refusal.code == "photo_removed" {
        left = await Server.listings.one(page.id)
        @shown_photos.retain(it => left.photo_ids.has(it))
      }

      fail refusal
    }

    reset_form()
  }

  fn take_back(entry: Entry) {
    if await dialog.confirm(
      "Take back your {kind_of(entry)}?",
      accept: "Yes, take it back",
      is_destructive: true,
    ) {
      await Server.responses.take_back(@decision.seen)
    }
  }

  if not @may_answer and page.own_waiting is none { return }
  <div class="card stack respond">
    if @was_emptied and @may_answer {
      <p class="alert warning" role="status">
        "The listing or your post has changed, so this form has started afresh."
      </p>
    }
    if page.own_waiting is some(entry) and not (@has_begun and @may_answer) {
      <h2>"Your {kind_of(entry)}"</h2>
      <Waiting entry={entry} page={page}/>
      <div class="row">
        if @may_answer {
          <button on.click={(@has_begun, @is_changing) = (true, true)}>"Change"</button>
        }
        <button class="ghost" on.click={await take_back(entry)}>"Take back"</button>
      </div>
    } else {
      <h2>
        if page.subject.accepted > 0 {
          if @is_dealer { "Bid for more" } else { "Request more" }
        } else {
          if @is_dealer { "Bid for this lot" } else { "Request this item" }
        }
      </h2>
      // allow(unchecked-edit): `send` passes what was seen, which a newer response would change.
      <form key={@form_key} on.input={@has_begun = true} on.submit={await send(form)}>
        // The button is outside this key, since `decision` doesn't stop one that a change has brought.
        <FormContents key={@basis} page={page} has_begun={@has_begun}/>
        <footer>
          if @is_changing or page.own_waiting is not none {
            <button type="button" on.click={reset_form()}>"Cancel"</button>
          }
          <button class="primary">
            if @is_dealer { "Send bid" } else { "Send request" }
          </button>
        </footer>
      </form>
    }
  </div>
}

// A field follows its default until something is entered in it. So the defaults are vars, which
// are set as the form appears, and never once the person has begun.
view FormContents(page: ListingPage, has_begun: Bool) {
  var earlier = page.own_waiting
  var first = page.own_waiting?.want else Want { quantity: page.left, takes_fewer: false }

  task follow_the_lot {
    restart on page.item.quantity

    if not has_begun { @first.quantity = page.left }
  }

  <WantInputs item={page.item} first={@first}/>
  <ResponseInputs
    is_dealer={page.circle is :dealers}
    is_single={page.item.quantity == 1}
    earlier={@earlier}
  />
  if page.own_waiting is some(entry) and entry.number != @earlier?.number {
    <p class="alert warning">
      "Since you began, you've sent a {kind_of(entry)} of {dollars(entry.amount)}. This would replace it."
    </p>
  }
}

view WantInputs(item: Item, first: Want) {
  if item.quantity == 1 {
    <input type="hidden" name="quantity" value="1"/>
    <input type="hidden" name="takes_fewer" value="false"/>
  } else {
    <Field
      label="How many {item.unit.several}?"
      name="quantity"
      value="{first.quantity}"
      inputmode="numeric"
      required
    />
    <label>
      <input type="checkbox" name="takes_fewer" checked={first.takes_fewer}/>
      "I'll take fewer if that's all that's left"
    </label>
  }
}

view ResponseInputs(is_dealer: Bool, is_single: Bool, earlier: Entry?) {
  amount = if earlier is some(entry) { "{entry.amount}" } else { "" }

  if is_dealer {
    <Field
      label={
        if is_single {
          "Your bid for the whole lot, in $"
        } else {
          "Your total bid for that many, in $"
        }
      }
      name="amount"
      value={amount}
      type="number"
      step="0.01"
      required
    />
    <label>
      "Terms, if any" <textarea name="note" rows="2" value={earlier?.note else ""}></textarea>
    </label>
    <p class="muted">"Company requests come before any bid. Other dealers never see yours."</p>
  } else {
    <label>
      "Which purchase would it avoid?"
      <textarea
        name="note"
        rows="3"
        value={earlier?.note else ""}
        placeholder="What you would buy, and for which job"
        required
      ></textarea>
    </label>
    <Field
      label={
        if is_single {
          "What that would cost, in $"
        } else {
          "What that many would cost in all, in $"
        }
      }
      name="amount"
      value={amount}
      type="number"
      step="0.01"
      required
    />
  }
}

view Waiting(entry: Entry, page: ListingPage) {
  <div class="row">
    <b class="figure">{dollars(entry.amount)}</b>
    <FateBadge class="end" fate={entry.fate} place={entry.place}/>
  </div>
  if entry.is_counted { <p class="want">"For {wanted(entry)}"</p> }
  if not entry.want.fits(page.left) {
    <p class="alert warning">
      "With only {page.item.unit.count(page.left)} left, this can't be released. Change it to ask for fewer, or to say that you'll take fewer."
    </p>
  }
  if not entry.note.is_blank() { <p class="typed">{entry.note}</p> }
  <small class="muted">"Sent {locale.date_time(entry.made_at)}"</small>
}

// The person's own responses that have ended, with the newest first.
pub view OwnHistory(entries: List<Entry>) {
  live ended = entries.filter(it => it.fate is not :waiting).reversed()

  if @ended.is_empty() { return }
  <div class="card stack history">
    <h2>"What you've sent"</h2>
    for entry in @ended {
      <div class="stack">
        <p class="row">
          <b>{dollars(entry.got?.amount else entry.amount)}</b>
          <small class="muted">{locale.moment_date(entry.made_at)}</small>
          <FateBadge class="end" fate={entry.fate}/>
        </p>
        if entry.is_counted { <p class="want">{recap(entry)}</p> }
        if entry.is_from_before_edit { <EditedNote/> }
        if entry.verdict is some(verdict) { <Quote verdict={verdict}/> }
        if entry.fate is :outranked {
          <p class="muted">"The item went to a response that ranked higher."</p>
        }
      </div>
    }
  </div>
}

fn recap(entry: Entry) -> Text {
  asked = entry.unit.count(entry.want.quantity)
  got = entry.got else return "For {asked}"
  if got.quantity == entry.want.quantity { return "You got {asked}" }
  "You got {got.quantity.with_commas()} of the {asked} that you asked for"
}
