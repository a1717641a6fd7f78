import site
import widgets/dialog
import widgets/toasts
import widgets/tooltips
import ./state
import ./views/summary { Summary }
import ./views/trial_list { TrialList }

const config = site.Config { base: "./" }

view Page() {
  <main class="bench">
    <h1>{state.study.title}</h1>
    <Summary/>
    <TrialList/>
    <dialog.ConfirmDialog/>
    <toasts.ToastList/>
    <tooltips.Tooltips/>
  </main>
}
