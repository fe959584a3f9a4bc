// The bar along the top of the page.
import icons { Icon }
import uploads
import widgets/menus
import widgets/tabs
import ../state/files
import ../state/screen { Step }
import ../state/store

pub view Masthead() {
  <header class="masthead">
    <h1>"Exam Hall Seating"</h1>
    <tabs.Tabs
      id="steps"
      class="steps"
      aria-label="Steps"
      items={Step.all}
      selected={screen.step}
      on.select={screen.go_to(value)}
    >
      view label(step) { {step.label} }
    </tabs.Tabs>
    <div class="actions">
      <button
        class="ghost icon"
        aria-label="Undo"
        data-tip="Undo"
        disabled={not store.can_undo}
        on.click={store.undo_change()}
      >
        <Icon name={icons.undo_2}/>
      </button>
      <button
        class="ghost icon"
        aria-label="Redo"
        data-tip="Redo"
        disabled={not store.can_redo}
        on.click={store.redo_change()}
      >
        <Icon name={icons.redo_2}/>
      </button>
      <FileActions/>
    </div>
  </header>
}

view FileActions() {
  <uploads.FileButton
    class="ghost icon"
    aria-label="Open a saved copy"
    data-tip="Open a saved copy"
    accept=".json"
    multiple={false}
    on.files={for file in value { files.open_copy(file) }}
  >
    <Icon name={icons.folder_open}/>
  </uploads.FileButton>
  <menus.Menu class="ghost" aria-label="File">
    view label() {
      "File" <Icon name={icons.chevron_down}/>
    }
    <menus.MenuItem on.click={files.save_copy()}>"Save a copy"</menus.MenuItem>
    <menus.MenuItem on.click={files.export_seating()}>"Export the seating as CSV"</menus.MenuItem>
    <hr/>
    <menus.MenuItem on.click={files.start(:same_rooms)}>"New exam in these rooms"</menus.MenuItem>
    <menus.MenuItem on.click={files.start(:nothing)}>"New exam from nothing"</menus.MenuItem>
    <menus.MenuItem on.click={files.start(:example)}>"Load the example school"</menus.MenuItem>
  </menus.Menu>
}
