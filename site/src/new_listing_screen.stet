// Where a storekeeper lists an item, and sees when it would reach each circle.
import editing { Draft }
import router
import ../../share/circles { Days, Schedule }
import ../../share/posts { FieldId }
import ../../src/account
import ../../src/listings { Offer }
import ./circle_views { Timeline }
import ./item_inputs { ItemInputs }
import ./layout { Field }
import ./shell { Shell }

view NewListingScreen() at "/new" in Shell {
  live me = await Server.account.me()

  <title>"List an item"</title>
  <header>
    <hgroup>
      <h1>"List an item"</h1>
      <p>"List the whole lot. Several takers can share it."</p>
    </hgroup>
  </header>
  if @me.post is :storekeeper(field_id) {
    <OfferForm field_id={field_id} field={@me.workplace}/>
  } else {
    <p class="empty">"Only a storekeeper can list an item."</p>
  }
}

view OfferForm(field_id: FieldId, field: Str) {
  var draft = Draft<Offer>.blank()

  <form
    class="with-aside"
    edits={edit @draft}
    key={1}
    on.submit={
      id = await Server.listings.add(field_id, form)
      form.reset()
      router.push("/listings/{id}")
    }
  >
    <div class="card stack">
      <h2>"The item"</h2>
      <ItemInputs item={edit @draft.item}/>
    </div>
    <div class="card stack">
      <h2>"Who sees it, and when"</h2>
      <Field
        label="Days within your field"
        value={edit @draft.field_days}
        inputmode="numeric"
        required
      />
      <Field
        label="Then days within the company"
        value={edit @draft.company_days}
        inputmode="numeric"
        required
      />
      if @draft.field_days.value() is some(field_days)
          and @draft.company_days.value() is some(company_days) {
        <Preview field_days={field_days} company_days={company_days} field={field}/>
      }
      <p class="muted">"These days can't be changed later. You can add photos once it's listed."</p>
      <button class="primary">"List it"</button>
    </div>
  </form>
}

view Preview(field_days: Days, company_days: Days, field: Str) {
  var now = Clock.now()
  live schedule = Schedule { listed_at: @now, field_days, company_days }

  task keep_time {
    loop {
      await sleep(30s)
      @now = Clock.now()
    }
  }

  <Timeline schedule={@schedule} reach={@schedule.reach(@now)} field={field}/>
}
