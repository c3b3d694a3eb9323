// A dialog that asks once, and whose form then calls the server.
import widgets/dialog
import ./decisions
import ./form_views { SentNotice }

// The children are the form's fields, and any other attributes, such as `on.submit`, are the
// form's. `label` is what a screen reader calls the dialog, if that isn't its title. decisions.stet
// says which questions need a `decision`.
//
// What's been sent can't be called back, so nothing closes this while it `is_waiting`.
pub view Question(
  title: Str,
  accept: Str,
  is_waiting: Bool,
  label: Str? = none,
  detail: Str? = none,
  decision: decisions.question? = none,
  on.close,
  children: view(),
  ...form,
) {
  <dialog.Dialog aria-label={label else title} on.close={if not is_waiting { on.close() }}>
    <h2>{title}</h2>
    if detail is some(text) { <p>{text}</p> }
    <form id={decision?.form_id} ...>
      children()
      <footer>
        <button type="button" disabled={is_waiting} on.click={on.close()}>"Cancel"</button>
        <button class="primary">{accept}</button>
      </footer>
    </form>
    <SentNotice is_waiting={is_waiting}/>
  </dialog.Dialog>
}
