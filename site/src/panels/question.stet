// Asks before doing something that can't be undone.
import widgets/dialog

// The forests run on behind it, so a night that it names has to stay up to date, which it wouldn't
// in a dialog.confirm. Either answer sends `on.close`.
pub view Question(title: Str, accept: Str, children: view(), on.accept, on.close) {
  fn agree() {
    on.accept()
    on.close()
  }

  <dialog.AlertDialog aria-label={title} on.close={on.close()}>
    <h2>{title}</h2>
    <p>children()</p>
    <footer>
      <button autofocus on.click={on.close()}>"Cancel"</button>
      <button class="danger" on.click={agree()}>{accept}</button>
    </footer>
  </dialog.AlertDialog>
}
