// The pair map, and what there is to say about it.
import ../state
import ./pair_map { PairMap }

pub view PairsPanel() {
  live pairs = state.standing_of.size
  live possible = @pairs - state.coverage.ruled_out.size

  <section class="panel" aria-label="Pairs">
    <header>
      <hgroup>
        <h2>"Pairs"</h2>
        <p>"Still possible: {@possible} of {@pairs}. Pick a square to see where that pair stands."</p>
      </hgroup>
    </header>
    <div class="beside">
      <PairMap/>
    </div>
  </section>
}
