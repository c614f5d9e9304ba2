// A dialog that has a heading, some paragraphs and then a list.
import widgets/dialog

pub view ListDialog(heading: Str, on.close, children: view(), ...div) {
  <dialog.Dialog aria-label={heading} on.close={on.close()}>
    <div class="listing" ...>
      <header>
        <h2 tabindex="-1" autofocus>{heading}</h2>
        <button class="ghost small" on.click={on.close()}>"Back to the hoop"</button>
      </header>
      children()
    </div>
  </dialog.Dialog>
}
