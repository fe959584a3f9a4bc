// The bar along the top of the page.
import icons { Icon }
import widgets/tabs
import ../state/screen { Step }
import ../state/store

pub view Masthead() {
  <header class="masthead dark">
    <h1>"Exam Hall Seating"</h1>
    <tabs.Tabs
      id="steps"
      class="steps"
      aria-label="Steps"
      items={Step.all}
      selected={screen.step}
      on.select={screen.go_to(value)}
    >
      view label(step) { {step.label} }
    </tabs.Tabs>
    <div class="actions">
      <button
        class="ghost icon"
        aria-label="Undo"
        data-tip="Undo"
        disabled={not store.can_undo}
        on.click={store.undo_change()}
      >
        <Icon name={icons.undo_2}/>
      </button>
      <button
        class="ghost icon"
        aria-label="Redo"
        data-tip="Redo"
        disabled={not store.can_redo}
        on.click={store.redo_change()}
      >
        <Icon name={icons.redo_2}/>
      </button>
    </div>
  </header>
}
