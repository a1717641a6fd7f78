// The pair map, and what there is to say about it.
import ../state
import ./explanation { Explanation }
import ./findings { Findings }
import ./pair_detail { PairDetail }
import ./pair_map { PairMap }
import ./selection

pub view PairsPanel() {
  live pairs = state.standing_of.size
  live possible = @pairs - state.coverage.ruled_out.size

  <section class="panel" aria-label="Pairs">
    <header>
      <hgroup>
        <h2>"Pairs"</h2>
        <p>
          "Still possible: {@possible} of {@pairs}. Pick a square to see where that pair stands."
        </p>
      </hgroup>
    </header>
    <div class="beside">
      <PairMap/>
      <div id="pair-notes" class="notes" tabindex="-1" aria-live="polite">
        if selection.pair is some(pair) {
          <PairDetail key={pair} pair={pair}/>
        } else if state.plan.permitted.is_empty() {
          <h3 class="danger">"The clauses leave no trial at all"</h3>
          <p class="muted">"Start by changing one of these, or switching it off."</p>
          <Explanation ids={[]}/>
        } else {
          <Findings/>
        }
      </div>
    </div>
  </section>
}
