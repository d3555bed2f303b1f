// Shows where the general fund comes from, and lets pledged property be valued again.
import icons { Icon }
import unicode
import widgets/dialog
import ../desk
import ../rules/case { Property }
import ../rules/money { Amount }
import ../rules/names { property_key }
import ../words/figures { dollars }
import ./controls { MoneyField }

pub view Fund() {
  var editing: Int? = none

  <section class="card stack fund">
    <hgroup>
      <h2>"The general fund"</h2>
      <p>
        "Pledged property pays the debts that it secures, and the rest of its value joins the fund."
      </p>
    </hgroup>
    <ul class="list">
      <li><div>"Money available"</div><strong>{dollars(desk.case.details.free_money)}</strong></li>
      for id, property in desk.case.properties key id {
        secured = desk.estimate.secured_on(id)
        <li>
          <div>
            {property.name}
            <small>"Worth {dollars(property.value)}, and secures {dollars(secured)}"</small>
          </div>
          <button class="ghost icon" aria-label="Change {property.name}" on.click={@editing = id}>
            <Icon name={icons.pencil}/>
          </button>
          <strong>{dollars(property.value - secured)}</strong>
        </li>
      }
      <li class="total"><div>"General fund"</div><strong>{dollars(desk.estimate.fund)}</strong></li>
    </ul>
  </section>
  if @editing is some(id) and desk.case.properties.get(id) is some(property) {
    // The key fills the dialog in again if another tab changes the property.
    <PropertyDialog
      key="{property.value} {property.name}"
      id={id}
      property={property}
      on.close={@editing = none}
    />
  }
}

fn problem_with_name(name: Str, id: Int) -> Text? {
  if property_key(name).is_empty() { return "Say what the property is." }
  if not desk.case.lists_property(name, apart_from: id) { return none }
  "Another property has that name, so it would be counted twice."
}

view PropertyDialog(id: Int, property: Property, on.close) {
  var name = property.name
  var worth: Amount? = property.value
  var was_refused = false
  live problem = problem_with_name(@name, id)

  fn save() {
    @was_refused = @problem is not none
    if @was_refused { return }
    desk.set_property(id, Property { name: unicode.trim(@name), value: @worth else return })
    on.close()
  }

  <dialog.Dialog aria-label="Pledged property" on.close={on.close()}>
    <form on.submit={save()}>
      <h2>"Pledged property"</h2>
      <label>"What it is" <input required value={edit @name}/></label>
      <MoneyField required label="What it should sell for" amount={edit @worth}/>
      if @was_refused and @problem is some(problem) {
        <p class="alert danger" role="alert">{problem}</p>
      }
      <footer>
        if not desk.case.is_pledged(id) {
          <button
            type="button"
            class="danger"
            on.click={
              desk.remove_property(id)
              on.close()
            }
          >
            "Remove"
          </button>
        }
        <button type="button" on.click={on.close()}>"Cancel"</button>
        <button class="primary">"Save"</button>
      </footer>
    </form>
  </dialog.Dialog>
}
