// The form for a request or a bid. respond_panel.stet has a table of what starts afresh when.
import ../../share/items { Item, Note }
import ../../share/money { Amount }
import ../../share/portions { Want }
import ../../src/entries { Entry }
import ../../src/listings { ListingPage }
import ./form_progress { Basis, form_progress }
import ./layout { Field }
import ./money_text { dollars }

pub data Terms { want: Want, amount: Amount, note: Note }

pub view ResponseForm(page: ListingPage, progress: form_progress, on.send: Terms) {
  live is_dealer = page.circle is :dealers

  fn send(want: Want, amount: Amount, note: Note) { await on.send(Terms { want, amount, note }) }

  <h2>
    if page.subject.accepted > 0 {
      if @is_dealer { "Bid for more" } else { "Request more" }
    } else {
      if @is_dealer { "Bid for this lot" } else { "Request this item" }
    }
  </h2>

  // allow(unchecked-edit): It's sent with what was seen, which a newer response would change.
  <form key={progress.form_key} on.input={progress.note_input()} on.submit={await send(form)}>
    // The button is outside this key, since a decision doesn't stop one that a change has brought.
    <FormContents key={Basis(page)} page={page} has_begun={progress.has_begun}/>
    <footer>
      if progress.is_changing or page.own_waiting is not none {
        <button type="button" on.click={progress.start_afresh()}>"Cancel"</button>
      }
      <button class="primary">
        if @is_dealer { "Send bid" } else { "Send request" }
      </button>
    </footer>
  </form>
}

// A field follows its default until something is entered in it. So the defaults are vars, which
// are set as the form appears, and never once the person has begun.
view FormContents(page: ListingPage, has_begun: Bool) {
  var response_to_change = page.own_waiting
  var default_want = page.own_waiting?.want else Want { quantity: page.left, takes_fewer: false }

  task follow_the_lot {
    restart on page.item.quantity

    if not has_begun { @default_want.quantity = page.left }
  }

  <WantInputs item={page.item} default_want={@default_want}/>
  <AmountAndNoteInputs basis={Basis(page)} response_to_change={@response_to_change}/>
  if page.own_waiting is some(entry) and entry.number != @response_to_change?.number {
    <p class="alert warning">
      "Since you began, you've sent a {entry.circle.response_noun()} of {dollars(entry.amount)}. This would replace it."
    </p>
  }
}

view WantInputs(item: Item, default_want: Want) {
  if item.quantity == 1 {
    <input type="hidden" name="quantity" value="1"/>
    <input type="hidden" name="takes_fewer" value="false"/>
  } else {
    <Field
      label="How many {item.unit.several}?"
      name="quantity"
      value="{default_want.quantity}"
      inputmode="numeric"
      required
    />
    <label>
      <input type="checkbox" name="takes_fewer" checked={default_want.takes_fewer}/>
      "I'll take fewer if that's all that's left"
    </label>
  }
}

// An engineer names the purchase before its cost, and a dealer gives the bid before its terms.
view AmountAndNoteInputs(basis: Basis, response_to_change: Entry?) {
  amount = if response_to_change is some(entry) { "{entry.amount}" } else { "" }
  note = response_to_change?.note else ""

  if not basis.is_dealer {
    <label>
      "Which purchase would it avoid?"
      <textarea
        name="note"
        rows="3"
        value={note}
        placeholder="What you would buy, and for which job"
        required
      ></textarea>
    </label>
  }
  <Field
    label={amount_label(basis.is_dealer, basis.is_single)}
    name="amount"
    value={amount}
    type="number"
    step="0.01"
    required
  />
  if basis.is_dealer {
    <label>"Terms, if any" <textarea name="note" rows="2" value={note}></textarea></label>
    <p class="muted">"Company requests come before any bid. Other dealers never see yours."</p>
  }
}

table amount_label(is_dealer: Bool, is_single: Bool) -> Str {
  true  | true  => "Your bid for the whole lot, in $"
  true  | false => "Your total bid for that many, in $"
  false | true  => "What that would cost, in $"
  false | false => "What that many would cost in all, in $"
}
