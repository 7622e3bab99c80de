// Where a storekeeper corrects an item's description.
import editing { Draft }
import router
import ../../src/listings
import ./item_inputs { ItemInputs }
import ./layout { FormButtons }
import ./shell { Shell }

view EditListingScreen(id: Text) at "/listings/{id}/edit" in Shell {
  live page = await Server.listings.one(id)
  var draft = Draft.of(@page.item)

  <title>"Edit {@page.item.title}"</title>
  <h1>"Edit the item"</h1>
  if @page.part is :keeper {
    <form
      class="card"
      edits={edit @draft}
      key={id}
      on.submit={
        await Server.listings.update(id, form)
        router.push("/listings/{id}")
      }
    >
      <ItemInputs item={edit @draft}/>
      <FormButtons accept="Save" on.cancel={router.push("/listings/{id}")}/>
    </form>
  } else {
    <p class="empty">"Only a storekeeper of {@page.field} can edit this item."</p>
  }
}
