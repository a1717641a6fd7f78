// The top of the page, with the study's title and what can be done to the study as a whole.
import icons { Icon }
import ../state
import ./study_field { StudyField }
import ./study_menu { StudyMenu }

pub view Masthead() {
  <header class="masthead">
    <div class="logo"><Icon name={icons.flask_conical}/></div>
    <div class="names">
      <h1>"Catalyst Trial Constraint Builder"</h1>
      <StudyField saved={state.study.title} subject={:title}/>
    </div>
    <p class="pitch">
      "Say which settings may go together, and get a short list of trials that has every pair still possible."
    </p>
    <div class="row tools">
      <button
        class="ghost icon"
        aria-label="Undo"
        data-tip="Undo"
        disabled={not state.can_undo}
        on.click={state.undo_change()}
      >
        <Icon name={icons.undo_2}/>
      </button>
      <button
        class="ghost icon"
        aria-label="Redo"
        data-tip="Redo"
        disabled={not state.can_redo}
        on.click={state.redo_change()}
      >
        <Icon name={icons.redo_2}/>
      </button>
      <StudyMenu/>
    </div>
  </header>
}
