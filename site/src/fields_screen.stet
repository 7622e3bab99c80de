// The admin's list of the company's fields.
import editing { Draft }
import extra/data_table

import icons { Icon }
import widgets/dialog
import ../../src/oil_fields { FieldDetails, ListedField }
import ./layout { FormButtons, Field }
import ./shell { Shell }

view FieldsScreen() at "/fields" in Shell {
  live listed = await Server.oil_fields.list()
  live table = data_table.table(
    @listed,
    it => it.id,
    [
      data_table.column("field.name", "Field"),
      data_table.column("field.division", "Division"),
      data_table.actions_column("Actions", width: 90),
    ],
    is_paged: false,
  )
  var is_adding = false
  var editing_id: Text? = none

  <title>"Fields"</title>
  <header>
    <hgroup>
      <h1>"Fields"</h1>
      <p>"Each storekeeper and engineer works at one of these, and sees its listings first."</p>
    </hgroup>
    <button class="primary" on.click={@is_adding = true}>
      <Icon name={icons.plus}/>"Add a field"
    </button>
  </header>
  <data_table.Table
    table={@table}
    label="Fields"
    empty="Add a field, and then give people their posts there."
  >
    view cell(row, column) {
      if column == "actions" {
        <button class="small" aria-label="Edit {row.field.name}" on.click={@editing_id = row.id}>
          "Edit"
        </button>
      } else {
        {@table.cell_text(row, column)}
      }
    }
  </data_table.Table>
  if @is_adding { <NewFieldDialog on.close={@is_adding = false}/> }
  if @listed.first_where(it => it.id == @editing_id) is some(row) {
    <EditFieldDialog row={row} on.close={@editing_id = none}/>
  }
}

view NewFieldDialog(on.close) {
  var draft = Draft<FieldDetails>.blank()

  <dialog.Dialog aria-label="New field" on.close={on.close()}>
    <form
      edits={edit @draft}
      key={1}
      on.submit={
        _ = await Server.oil_fields.add(form)
        on.close()
      }
    >
      <h2>"New field"</h2>
      <FieldInputs field={edit @draft} on.cancel={on.close()}/>
    </form>
  </dialog.Dialog>
}

view EditFieldDialog(row: ListedField, on.close) {
  var draft = Draft.of(row.field)

  <dialog.Dialog aria-label="Edit field" on.close={on.close()}>
    <form
      edits={edit @draft}
      key={row.id}
      on.submit={
        await Server.oil_fields.update(row.id, form)
        on.close()
      }
    >
      <h2>"Edit field"</h2>
      <FieldInputs field={edit @draft} on.cancel={on.close()}/>
    </form>
  </dialog.Dialog>
}

view FieldInputs(edit field: Draft<FieldDetails>, on.cancel) {
  <Field label="Name" value={edit @field.name} required autofocus/>
  <Field label="Division" value={edit @field.division} required/>
  <FormButtons accept="Save" on.cancel={on.cancel()}/>
}
