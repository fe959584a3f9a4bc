// Notices about the exam as a whole, which are shown above every screen.
import ../state/files
import ../state/store

pub view Banners() {
  if store.is_unreadable {
    <p class="alert danger" role="alert">
      "The exam that was saved in this browser couldn't be read. If you saved a copy, open that."
    </p>
  }
  if files.is_example {
    <p class="example">
      "This is a made-up school, so paint over it freely. "
      <button class="link" on.click={files.start(:nothing)}>"Start your own exam"</button>
    </p>
  }
}
