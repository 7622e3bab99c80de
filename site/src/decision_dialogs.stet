// The dialogs in which a storekeeper releases an item, declines a response or withdraws a listing.
import calls
import widgets/dialog
import ../../src/decisions { Tally }
import ../../src/entries { Entry }
import ./entry_views { dollars, kind_of }
import ./layout { FormButtons }

pub view ReleaseDialog(id: Text, title: Str, entry: Entry, on.close) {
  <dialog.Dialog aria-label="Release this item" on.close={on.close()}>
    <form
      on.submit={
        await Server.decisions.release(id, entry.number, entry.want.quantity, form)
        on.close()
      }
    >
      <h2>"Release to {entry.author}?"</h2>
      <p>
        "{title} goes to {entry.workplace}. The company "
        if entry.circle is :dealers { "recovers " } else { "saves " }
        <b>{dollars(entry.amount)}</b>
        ". This closes the listing, and can't be undone."
      </p>
      <label>
        "How to collect it (optional)"
        <textarea name="note" rows="2" placeholder="Gate, hours and whom to ask for"></textarea>
      </label>
      <FormButtons accept="Release item" on.cancel={on.close()}/>
    </form>
  </dialog.Dialog>
}

pub view DeclineDialog(id: Text, entry: Entry, on.close) {
  <dialog.Dialog aria-label="Decline this response" on.close={on.close()}>
    <form
      on.submit={
        await Server.decisions.decline(id, entry.number, form)
        on.close()
      }
    >
      <h2>"Decline {entry.author}'s {kind_of(entry)}?"</h2>
      <p>"They'll see your reason, and it stays on record under your name."</p>
      <label>"Reason" <textarea name="reason" rows="3" required autofocus></textarea></label>
      <FormButtons accept="Decline {kind_of(entry)}" is_destructive={true} on.cancel={on.close()}/>
    </form>
  </dialog.Dialog>
}

pub view WithdrawButton(tally: Tally, waiting: Int) {
  live decision = calls.deciding_on(tally)
  var is_asking = false

  <button on.click={@is_asking = true}>"Withdraw"</button>
  if @is_asking {
    <dialog.Dialog aria-label="Withdraw this listing" on.close={@is_asking = false}>
      <form
        on.submit={
          await Server.decisions.withdraw(@decision.seen, form)
          @is_asking = false
        }
      >
        <h2>"Withdraw this listing?"</h2>
        <p>
          "It leaves the board for good."
          if waiting > 0 {
            " {waiting.with_noun("person is", "people are")} waiting, and will see your reason."
          }
        </p>
        <label>"Reason" <textarea name="reason" rows="3" required autofocus></textarea></label>
        <FormButtons
          accept="Withdraw listing"
          is_destructive={true}
          on.cancel={@is_asking = false}
        />
      </form>
    </dialog.Dialog>
  }
}
