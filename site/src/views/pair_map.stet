// A square for every pair of settings, in a staircase of blocks, with one block for each two
// factors.
import ../rules/factors { Factor, Id, Pair }
import ../rules/standings { Standing, trials_with }
import ../state
import ./selection
import ./tags { tint_of }

live down: List<Factor> = state.factors[..max(state.factors.size - 1, 0)]
live across: List<Factor> = state.factors.reversed()[..@down.size]

// Tab stops at just one square, and the arrow keys reach the rest.
live tab_stop: Pair? = if selection.pair is none { corner() } else { selection.pair }

pub view PairMap() {
  <div class="map-and-key">
    <div
      class="map"
      role="group"
      aria-label="Pair map"
      style.--columns="{@across.size + 1}"
      style.--squares="{@across.sum(factor => factor.settings.size)}"
    >
      <div></div>
      for factor in @across { <AxisNames factor={factor} is_across={true}/> }
      for row, first in @down {
        <AxisNames factor={first} is_across={false}/>
        for column, second in @across {
          if row + column < @down.size { <Block first={first} second={second}/> }
        }
      }
    </div>
    <Key/>
  </div>
}

view AxisNames(factor: Factor, is_across: Bool) {
  <div
    class="axis tint-{tint_of(factor.settings[0].id)}"
    class.across={is_across}
    class.down={not is_across}
    aria-hidden="true"
  >
    <b>{factor.name}</b>
    <div>
      for setting in factor.settings {
        is_chosen = selection.pair is some((a, b)) and (a == setting.id or b == setting.id)
        <span class.is-chosen={is_chosen}>{setting.name}</span>
      }
    </div>
  </div>
}

view Block(first: Factor, second: Factor) {
  <div class="block" style.--columns="{second.settings.size}">
    for a in first.settings {
      for b in second.settings { <Square pair={(a.id, b.id)}/> }
    }
  </div>
}

view Square(pair: Pair) {
  live name = "{state.full_name_of(pair.0)} + {state.full_name_of(pair.1)}"

  standing = state.standing_of.get(pair) else return

  <button
    id="pair-{pair.0}-{pair.1}"
    class="plain square {standing.name}"
    aria-label={@name}
    aria-pressed={selection.pair == pair}
    data-tip="{@name}: {standing.wording.lower_ascii()}"
    tabindex={if @tab_stop == pair { 0 } else { -1 }}
    on.click={toggle(pair)}
    on.keydown={move_from(pair, event)}
  >
    match standing {
      :direct => "×"
      :indirect => "!"
      else => if trials_with(pair, state.trials).first() is some(number) { "{number}" }
    }
  </button>
}

view Key() {
  <ul class="key">
    <li><span class="square planned">"7"</span>"Planned in trial 7"</li>
    <li><span class="square run">"7"</span>"Run in trial 7"</li>
    <li><span class="square direct">"×"</span>{Standing.direct.wording}</li>
    <li><span class="square indirect">"!"</span>{Standing.indirect.wording}</li>
    if state.standing_of.any((_, standing) => standing == :run_but_ruled_out) {
      <li><span class="square run_but_ruled_out">"7"</span>{Standing.run_but_ruled_out.wording}</li>
    }
  </ul>
}

fn corner() -> Pair? {
  ((try @down.first()).settings[0].id, (try @across.first()).settings[0].id)
}

fn toggle(pair: Pair) {
  if selection.pair == pair { return selection.choose(none) }
  selection.choose(pair)

  // Under a wide map or on a phone, the answer could be out of sight.
  Window.scroll_into_view("pair-notes")
}

fn move_from(pair: Pair, event: KeyEvent) {
  (rows, columns) = match event.key {
    "ArrowUp" => (-1, 0)
    "ArrowDown" => (1, 0)
    "ArrowLeft" => (0, -1)
    "ArrowRight" => (0, 1)
    else => return
  }

  event.prevent_default()
  next = (step(@down, pair.0, rows) else return, step(@across, pair.1, columns) else return)
  if not state.standing_of.has(next) { return }
  selection.choose(next)
  Window.focus("pair-{next.0}-{next.1}")
}

fn step(axis: [Factor], from: Id, distance: Int) -> Id? {
  ids = axis.flat_map(factor => factor.ids())
  ids.get((try ids.find(from)) + distance)
}
