// A dialog with a title and a way out.
import icons { Icon }
import widgets/dialog
import ../saving

pub view Folder(title: Str, on.close, children: view()) {
  <dialog.Dialog class="folder" aria-label={title} on.close={on.close()}>
    <header>
      <h2>{title}</h2>
      <button class="ghost icon" aria-label="Close" on.click={on.close()}>
        <Icon name={icons.x}/>
      </button>
    </header>
    // A folder may be covering the notepad, so it repeats the notepad's messages.
    if not saving.mishaps.is_empty() {
      <div class="mishaps" role="alert">
        for mishap in saving.mishaps { <p>{mishap.words}</p> }
      </div>
    }
    children()
  </dialog.Dialog>
}
