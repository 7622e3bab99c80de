// The dialogs in which an admin invites someone, or gives them a post.
import editing { Draft }
import widgets/dialog
import widgets/toasts
import ../../share/posts { FieldId, Post }
import ../../src/oil_fields { ListedField }
import ../../src/people { Account, Invitation }
import ./layout { FormButtons, Field }

pub view InviteDialog(known_fields: List<ListedField>, on.close) {
  var draft = Draft<Invitation>.blank()

  <dialog.Dialog aria-label="Invitation" on.close={on.close()}>
    <form
      edits={edit @draft}
      key={1}
      on.submit={
        await Server.people.invite(form)
        toasts.show("The invitation is on its way.", kind: :success)
        on.close()
      }
    >
      <h2>"Invitation"</h2>
      <Field label="Their name" value={edit @draft.name} required autocomplete="off" autofocus/>
      <Field
        label="Their email"
        value={edit @draft.email}
        type="email"
        required
        autocomplete="off"
      />
      <PostInputs post={edit @draft.post} known_fields={known_fields}/>
      <FormButtons accept="Invite" on.cancel={on.close()}/>
    </form>
  </dialog.Dialog>
}

pub view PostDialog(person: Account, known_fields: List<ListedField>, on.close) {
  var draft = Draft.of(person.post)

  <dialog.Dialog aria-label="Set a post" on.close={on.close()}>
    <form
      edits={edit @draft}
      key={person.id}
      on.submit={
        await Server.people.set_post(person.id, form)
        on.close()
      }
    >
      <hgroup><h2>"{person.name}'s post"</h2><p>{person.email}</p></hgroup>
      <PostInputs post={edit @draft} known_fields={known_fields}/>
      <FormButtons accept="Save" on.cancel={on.close()}/>
    </form>
  </dialog.Dialog>
}

view PostInputs(edit post: Draft<Post>, known_fields: List<ListedField>) {
  <label>
    "Post"
    <select value={edit @post} required>
      <option value="">"Choose…"</option>
      <option value="storekeeper">"Storekeeper"</option>
      <option value="engineer">"Engineer"</option>
      <option value="head_office">"Head office"</option>
      <option value="dealer">"Dealer"</option>
      <option value="unplaced">"No post yet"</option>
    </select>
  </label>
  if @post.storekeeper.is_on() {
    <FieldSelect id={edit @post.storekeeper} known_fields={known_fields}/>
  }
  if @post.engineer.is_on() {
    <FieldSelect id={edit @post.engineer} known_fields={known_fields}/>
  }
  if @post.dealer.is_on() { <Field label="Firm" value={edit @post.dealer} required/> }
}

view FieldSelect(edit id: Draft<FieldId>, known_fields: List<ListedField>) {
  <label>
    "Works at"
    <select value={edit @id} required>
      <option value="">
        if known_fields.is_empty() { "Add a field first" } else { "Choose…" }
      </option>
      for known in known_fields { <option value={known.id}>{known.field.name}</option> }
    </select>
  </label>
}
