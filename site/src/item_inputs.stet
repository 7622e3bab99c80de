// The inputs that describe an item.
import editing { Draft }
import ../../share/items { Category, Condition, Item, Unit }
import ./layout { Field }

pub view ItemInputs(edit item: Draft<Item>) {
  <Field
    label="What is it?"
    value={edit @item.title}
    placeholder="Gate valve, 6 in, class 600"
    required
  />
  <div class="side-by-side">
    <label>
      "Kind"
      <select value={edit @item.category} required>
        <option value="">"Choose…"</option>
        for category in Category.all { <option value={category.name}>{category.title}</option> }
      </select>
    </label>
    <label>
      "Condition"
      <select value={edit @item.condition} required>
        <option value="">"Choose…"</option>
        for condition in Condition.all {
          <option value={condition.name}>{condition.title}</option>
        }
      </select>
    </label>
    <Field label="Quantity" value={edit @item.quantity} inputmode="numeric" required/>
    <label>
      "Counted in"
      <select value={edit @item.unit}>
        for unit in Unit.all { <option value={unit.name}>{unit.several}</option> }
      </select>
    </label>
  </div>
  <Field label="Where it's kept" value={edit @item.location} placeholder="Yard 2, rack C"/>
  <label>
    "Details"
    <textarea
      value={edit @item.description}
      rows="4"
      placeholder="Make, model, rating, hours run and certificates"
    ></textarea>
  </label>
}
