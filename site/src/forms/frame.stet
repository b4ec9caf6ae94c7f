import widgets/dialog
import ./editor
import ./mistake { Mistake }

// A form in a dialog. A stray click outside doesn't close it, since that would lose what was typed.
pub view Frame(title: Str, mistake: Mistake?, on.save, children: view(), extra_buttons: view()) {
  <dialog.AlertDialog role="dialog" class="editor" aria-label={title} on.close={editor.close()}>
    <form on.submit={on.save()}>
      <h2>{title}</h2>
      children()
      if mistake is some(found) { <p class="alert danger" role="alert">{found.advice}</p> }
      <footer>
        extra_buttons()
        <button type="button" class="ghost" on.click={editor.close()}>"Cancel"</button>
        <button class="primary">"Save"</button>
      </footer>
    </form>
  </dialog.AlertDialog>
}
