// Exam Hall Seating. The rules are in rules/, what the page remembers is in state/, and what it
// draws is in views/.
import site
import widgets/dialog
import widgets/shortcuts { Command }
import widgets/tabs
import widgets/toasts
import widgets/tooltips
import ./sheets/chosen { ChosenSheets }
import ./state/painting
import ./state/print_job
import ./state/screen
import ./state/store
import ./views/banners { Banners }
import ./views/date_sheet { DateSheet }
import ./views/enrollment { Enrollment }
import ./views/hall { Hall }
import ./views/masthead { Masthead }
import ./views/print_room { PrintRoom }

const config = site.Config { base: "./" }

type Shortcut = undo | redo | cancel

const commands: List<Command<Shortcut>> = [
  Command { id: :undo, label: "Undo", keys: "mod+z" },
  Command { id: :redo, label: "Redo", keys: "mod+shift+z" },
  Command { id: :redo, label: "Redo", keys: "mod+y" },
  Command { id: :cancel, label: "Cancel a stroke or a move", keys: "escape" },
]

fn run(shortcut: Shortcut) {
  match shortcut {
    :undo => store.undo_change()
    :redo => store.redo_change()
    :cancel => painting.cancel()
  }
}

view Page() {
  var listener = shortcuts.Listener()

  <div class="app" on.keydown={if @listener.press(event, commands) is some(id) { run(id) }}>
    <Masthead/>
    <Banners/>
    <main class.on-paper={screen.step == :print}>
      <tabs.Panel id="steps">
        match screen.step {
          :students => <Enrollment/>
          :date_sheet => <DateSheet/>
          :seats => <Hall/>
          :print => <PrintRoom/>
        }
      </tabs.Panel>
    </main>
    // The other screens only draw the sheets to print them, so that painting stays quick.
    if print_job.is_printing and screen.step != :print {
      <div class="on-paper off-screen"><ChosenSheets/></div>
    }
    <dialog.ConfirmDialog/>
    <toasts.ToastList/>
    <tooltips.Tooltips/>
  </div>
}
