import site
import widgets/dialog
import widgets/toasts
import widgets/tooltips
import ./state
import ./views/clause_list { ClauseList }
import ./views/factor_list { FactorList }
import ./views/pairs_panel { PairsPanel }
import ./views/summary { Summary }
import ./views/trial_list { TrialList }

const config = site.Config { base: "./" }

view Page() {
  <main class="bench">
    <h1>{state.study.title}</h1>
    <Summary/>
    <div class="workspace">
      <div class="column">
        <FactorList/>
        <ClauseList/>
      </div>
      <div class="column">
        <PairsPanel/>
        <TrialList/>
      </div>
    </div>
    <dialog.ConfirmDialog/>
    <toasts.ToastList/>
    <tooltips.Tooltips/>
  </main>
}
