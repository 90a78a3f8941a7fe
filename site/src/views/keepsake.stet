// The whole correspondence on one long sheet, which unrolls when the game is over.
import widgets/dialog
import ../game
import ../rules/courtship { Exchange, roll_length }
import ../rules/grid { Spot }
import ../words/directory
import ../words/lengths { meters }
import ../words/notes
import ./carbon_copy { CarbonCopy }
import ./sheets { FirstPage, MenuPage, ReplyPage }

live is_united = game.current.stage == :united

type Phase = awaited | unrolled | rolled_up

pub view Ending(admirer: Spot) {
  var phase = Phase.awaited

  // A streamer gets time to land first.
  task unroll {
    run while @phase == :awaited

    await sleep(if @is_united { 10s } else { 4s })
    @phase = :unrolled
  }

  <div class="ending">
    <button on.click={@phase = :unrolled}>"Keepsake"</button>
    if @phase != :awaited {
      <button class="primary" on.click={game.go_upstairs()}>"Next floor"</button>
    }
  </div>
  if @phase == :unrolled {
    <dialog.Sheet
      side={:right}
      class="keepsake"
      aria-label="Your correspondence"
      on.close={@phase = :rolled_up}
    >
      <Scroll admirer={admirer}/>
      <footer>
        <p>"Print this to keep it. It won't follow you upstairs."</p>
        <button on.click={@phase = :rolled_up}>"Roll it up"</button>
        <button on.click={Window.print()}>"Print"</button>
        <button class="primary" on.click={game.go_upstairs()}>"Play again"</button>
      </footer>
    </dialog.Sheet>
  }
}

view Scroll(admirer: Spot) {
  <article tabindex="0">
    <h2>
      if @is_united { "Our Correspondence" } else { "The One That Got Away" }
    </h2>
    <p class="tally">{tally()}</p>
    <section><FirstPage/></section>
    for index, exchange in game.current.exchanges key index {
      <section><Entry exchange={exchange} index={index} admirer={admirer}/></section>
    }
    <section class="last-words">
      <p>
        if @is_united { {notes.found} } else { {notes.missed} }
      </p>
      <p class="signature">"Ever yours, {directory.listing(game.current.floor, admirer)}"</p>
    </section>
  </article>
}

view Entry(exchange: Exchange, index: Int, admirer: Spot) {
  match exchange {
    :letter(sent, reply) => {
      <div class="sent">
        <CarbonCopy dabs={sent.dabs} rooms={game.current.floor.rooms} admirer={admirer}/>
      </div>
      <div class="received"><ReplyPage reply={reply} index={index}/></div>
    }
    :wrong_number(dialed, _) => <MenuPage dialed={dialed} index={index}/>
  }
}

fn tally() -> Text {
  menus = game.current.wrong_numbers().size
  drawings = (game.current.exchanges.size - menus).with_noun("drawing", "drawings")
  "{drawings}, {menus.with_noun("lunch menu", "lunch menus")}, {meters(roll_length - game.current.paper)} of paper"
}
