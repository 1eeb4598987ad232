// The parts that the dialogs' forms share.
import widgets/dialog
import ../dialogs

// `problem` says why the form can't be saved yet, and is shown once someone has tried to.
pub view FormDialog(title: Str, problem: Str?, on.save, children: view(), extra_button: view()) {
  var has_tried = false

  fn submit() {
    @has_tried = true
    if problem is not none { return }
    on.save()
    dialogs.close()
  }

  // A stray click outside an AlertDialog doesn't throw away what's been typed.
  <dialog.AlertDialog aria-label={title} on.close={dialogs.close()}>
    <form on.submit={submit()}>
      <h2>{title}</h2>
      children()
      if @has_tried and problem is some(text) { <p class="danger" role="alert">{text}</p> }
      <footer>
        <span class="extra">extra_button()</span>
        <button type="button" on.click={dialogs.close()}>"Cancel"</button>
        <button class="primary">"Save"</button>
      </footer>
    </form>
  </dialog.AlertDialog>
}

// A checkbox that keeps `item` in or out of a list.
pub view Tick<T: Equal + Owned + Copy>(item: T, edit ticked: List<T>, children: view()) {
  <label>
    <input
      type="checkbox"
      checked={@ticked.has(item)}
      on.change={
        @ticked.retain(other => other != item)
        if checked { @ticked.push(item) }
      }
    />
    children()
  </label>
}

pub view Ticks(legend: Str, hint: Str, children: view()) {
  <fieldset>
    <legend>{legend}</legend>
    <div class="ticks">children()</div>
    <small>{hint}</small>
  </fieldset>
}
