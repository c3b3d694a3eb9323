// What's been sent can't be called back, so nothing offers to while it waits for the server.
import widgets/dialog
import ./form_views { SentNotice }

// A dialog whose form calls the server. That form has to disable its Cancel while it `is_waiting`.
pub view QuestionDialog(label: Str, is_waiting: Bool, on.close, children: view()) {
  <dialog.Dialog aria-label={label} on.close={if not is_waiting { on.close() }}>
    children()
    <SentNotice is_waiting={is_waiting}/>
  </dialog.Dialog>
}
