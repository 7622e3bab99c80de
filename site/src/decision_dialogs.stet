// The dialogs in which a storekeeper releases an item, declines a response or withdraws a listing.
import calls
import widgets/dialog
import ../../share/portions { Portion }
import ../../src/decisions { Tally }
import ../../src/entries { Entry }
import ../../src/listings { ListingPage }
import ./layout { FormButtons }
import ./money_text { dollars }

// `portion` is what the release would have given when the dialog opened, and the server gives no
// other. What would remain follows the listing.
pub view ReleaseDialog(page: ListingPage, entry: Entry, portion: Portion, on.close) {
  <dialog.Dialog aria-label="Release this item" on.close={on.close()}>
    <form
      on.submit={
        await Server.decisions.release(page.id, entry.number, portion.quantity, form)
        on.close()
      }
    >
      <h2>"Release to {entry.author}?"</h2>
      <p>
        "{page.item.title}: " <b>{entry.unit.count(portion.quantity)}</b>
        if portion.quantity < entry.want.quantity {
          " of the {entry.want.quantity.with_commas()} asked for"
        }
        if portion.quantity == 1 { " goes" } else { " go" }
        " to {entry.workplace}. The company "
        if entry.circle is :dealers { "recovers " } else { "saves " }
        <b>{dollars(portion.amount)}</b>
        "."
      </p>
      <p>
        if page.left > portion.quantity {
          "{page.item.unit.count(page.left - portion.quantity)} will remain. This can't be undone."
        } else if page.left == portion.quantity {
          "None will remain. This closes the listing, and can't be undone."
        } else {
          <span class="danger">"That many are no longer left."</span>
        }
      </p>
      <label>
        "How to collect it (optional)"
        <textarea name="note" rows="2" placeholder="Gate, hours and whom to ask for"></textarea>
      </label>
      <FormButtons accept="Release item" on.cancel={on.close()}/>
    </form>
  </dialog.Dialog>
}

pub view DeclineDialog(id: Text, entry: Entry, on.close) {
  <dialog.Dialog aria-label="Decline this response" on.close={on.close()}>
    <form
      on.submit={
        await Server.decisions.decline(id, entry.number, form)
        on.close()
      }
    >
      <h2>"Decline {entry.author}'s {entry.circle.response_noun()}?"</h2>
      <p>"They'll see your reason, and it stays on record under your name."</p>
      <label>"Reason" <textarea name="reason" rows="3" required autofocus></textarea></label>
      <FormButtons
        accept="Decline {entry.circle.response_noun()}"
        is_destructive={true}
        on.cancel={on.close()}
      />
    </form>
  </dialog.Dialog>
}

pub view WithdrawButton(tally: Tally, waiting: Int, has_released: Bool) {
  live decision = calls.deciding_on(tally)
  var is_asking = false

  <button on.click={@is_asking = true}>"Withdraw"</button>
  if @is_asking {
    <dialog.Dialog aria-label="Withdraw this listing" on.close={@is_asking = false}>
      <form
        on.submit={
          await Server.decisions.withdraw(@decision.seen, form)
          @is_asking = false
        }
      >
        <h2>"Withdraw this listing?"</h2>
        <p>
          "It leaves the board for good."
          if has_released {
            " Only what's left is withdrawn, and earlier releases stand."
          }
          if waiting > 0 {
            " {waiting.with_noun("person is", "people are")} waiting, and will see your reason."
          }
        </p>
        <label>"Reason" <textarea name="reason" rows="3" required autofocus></textarea></label>
        <FormButtons
          accept="Withdraw listing"
          is_destructive={true}
          on.cancel={@is_asking = false}
        />
      </form>
    </dialog.Dialog>
  }
}
