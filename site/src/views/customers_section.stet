// Adding, choosing and deleting customers.
import widgets/dialog
import ../library

pub view CustomersSection() {
  var is_adding = false

  <section id="customers" class="finding">
    <div class="row">
      <select aria-label="Customer" value={library.customer} on.change={library.choose(value)}>
        <option value="">"No customer"</option>
        for name in library.customer_names { <option value={name}>{name}</option> }
      </select>
      <button disabled={library.is_loading} on.click={@is_adding = true}>"Add a customer"</button>
      if library.customer is some(name) {
        <button class="ghost" on.click={await ask_to_delete(name)}>"Delete customer"</button>
      }
    </div>
    if @is_adding { <AddDialog on.close={@is_adding = false}/> }
  </section>
}

fn ask_to_delete(take name: Text) {
  is_sure = await dialog.confirm(
    "Delete {name}?",
    detail: "Their table of sizes is deleted too, and can't be brought back.",
    accept: "Delete",
    is_destructive: true,
  )
  if is_sure { library.delete_customer(name) }
}

view AddDialog(on.close) {
  var name = ""
  var refusal: Text? = none

  fn add() {
    @refusal = library.add_customer(@name)
    if @refusal is none { on.close() }
  }

  <dialog.Dialog aria-label="New customer" on.close={on.close()}>
    <form on.submit={add()}>
      <h2>"New customer"</h2>
      <label>
        "Customer's name" <input autofocus value={edit @name} on.input={@refusal = none}/>
      </label>
      if @refusal is some(reason) { <p class="danger" role="alert">{reason}</p> }
      <footer>
        <button type="button" on.click={on.close()}>"Cancel"</button>
        <button class="primary">"Add"</button>
      </footer>
    </form>
  </dialog.Dialog>
}
