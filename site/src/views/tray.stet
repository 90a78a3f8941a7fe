// The player's own machine: its roll, its display, and the pages that it has printed, newest first.
import ../cupid
import ../game
import ../pen
import ../rules/courtship { roll_length }
import ../rules/showing { Page }
import ../tracing
import ../words/advice
import ../words/lengths { meters }
import ./sheets { FirstPage, MenuPage, ReplyPage }

live message = if cupid.is_busy {
  "Cupid has the pen. Touch the floor to take it back."
} else if pen.is_drawing {
  "Lift the pen a moment to send."
} else {
  advice.next_step(game.current, game.is_tracing)
}

pub view Tray() {
  <aside aria-label="Your fax machine">
    <header>
      <h1>"Love by Wrong Number"</h1>
      <p class="display" role="status">{@message}</p>
      <div class="roll">
        <span>"Floor {game.seed}"</span>
        <progress aria-label="Paper left" max={roll_length} value={game.paper_left}></progress>
        <span class="paper-left">{meters(game.paper_left)}</span>
      </div>
    </header>
    <Pages/>
  </aside>
}

view Pages() {
  task show_newest {
    restart on game.current.exchanges.size

    Window.scroll("pages", 0, 0)
  }

  <ol id="pages" aria-live="polite">
    for index, exchange in reverse game.current.exchanges key index {
      <li>
        match exchange {
          :letter(_, reply) => {
            <ReplyPage reply={reply} index={index}/>
            <div class="uses"><Trace page={:reply(index)}/><Relight index={index}/></div>
          }
          :wrong_number(dialed, _) => <MenuPage dialed={dialed} index={index}/>
        }
      </li>
    }
    <li>
      <FirstPage/>
      <div class="uses"><Trace page={:first}/></div>
    </li>
  </ol>
}

view Trace(page: Page) {
  live is_out = game.traced_page == page

  if game.current.stage == :courting {
    <button
      class="plain trace"
      on.click={if @is_out { game.put_tracing_away() } else { tracing.lay(page) }}
    >
      if @is_out { "Put away" } else { "Trace" }
    </button>
  }
}

view Relight(index: Int) {
  live is_shown = game.lit_index == index and not pen.is_drawing

  <button
    class="plain relight"
    class.shown={@is_shown}
    on.click={if @is_shown { game.put_drawing_to_sleep() } else { game.show_again(index) }}
  >
    if @is_shown { "Put this drawing to sleep" } else { "Show this drawing again" }
  </button>
}
