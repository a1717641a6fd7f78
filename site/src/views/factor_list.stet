// The study's factors, each with its settings.
import icons { Icon }
import ../rules/checks { most_factors }
import ../rules/factors { Factor }
import ../state
import ./factor_editor { FactorEditor }
import ./tags { ShortTag }

pub view FactorList() {
  var is_adding = false
  var editing: Factor? = none

  <section class="panel" aria-label="Settings">
    <header>
      <hgroup><h2>"Settings"</h2><p>"What you can vary."</p></hgroup>
      if state.factors.size < most_factors {
        <button class="small" on.click={@is_adding = true}>
          <Icon name={icons.plus}/>"Add factor"
        </button>
      }
    </header>
    if state.factors.is_empty() {
      <p class="muted">"Add a factor such as Metal, with settings such as Pd and Pt."</p>
    }
    <ul class="factors" tabindex="-1">
      for factor in state.factors {
        <li>
          <div class="choice">
            <span>{factor.name}</span>
            <div class="tags">
              for setting in factor.settings { <ShortTag id={setting.id}/> }
            </div>
          </div>
          <button
            class="ghost icon small"
            aria-label="Edit {factor.name}"
            data-tip="Edit or delete"
            on.click={@editing = factor}
          >
            <Icon name={icons.pencil}/>
          </button>
        </li>
      }
    </ul>
  </section>
  if @is_adding {
    <FactorEditor key="new" start={none} on.close={@is_adding = false}/>
  }
  if @editing is some(factor) {
    <FactorEditor key={factor.id} start={factor} on.close={@editing = none}/>
  }
}
