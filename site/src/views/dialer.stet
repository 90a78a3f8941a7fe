// The card for the machine that's been picked.
import icons { Icon }
import ../escape
import ../game
import ../pencil
import ../phone
import ../picking
import ../rules/courtship { menu_length }
import ../rules/grid { Spot }
import ../words/directory
import ../words/lengths { meters }
import ./card_input { CardInput }

pub view Dialer() {
  <CardInput>
    if picking.picked is some(spot) { <Card spot={spot}/> }
  </CardInput>
}

view Card(spot: Spot) {
  live is_crossed_off = game.crosses.has(spot)

  <div class="dialer">
    // This goes on top, where the tooltip can't cover it.
    if game.is_last_call(spot) {
      <p id="last-call" role="alert">"Last call: a wrong number ends the game."</p>
    }
    <div>
      <strong>"Ext. {directory.number(game.current.floor, spot)}"</strong>
      <small>{directory.department(game.current.floor, spot)}</small>
    </div>
    <div class="choices">
      if spot == game.current.home {
        <em>"That's you."</em>
      } else if game.current.wrong_numbers().has(spot) {
        <em>"You have their menu."</em>
      } else if @is_crossed_off and not phone.is_ringing {
        <em class="call">"Crossed off."</em>
      } else {
        <button
          class="primary call"
          disabled={phone.is_ringing}
          aria-describedby={if game.is_last_call(spot) { "last-call" } else { none }}
          data-tip="A wrong number uses {meters(menu_length)} of paper."
          on.click={phone.dial(spot)}
        >
          <Icon name={icons.phone}/>
          if phone.is_ringing { "Ringing…" } else { "Dare to dial" }
        </button>
      }
      if @is_crossed_off or game.is_untried(spot) {
        <button class="pencil" disabled={phone.is_ringing} on.click={pencil.cross_off_or_rub_out()}>
          <Icon name={if @is_crossed_off { icons.eraser } else { icons.pencil }}/>
          if @is_crossed_off { "Rub out" } else { "Cross off" }
        </button>
      }
    </div>
    <button class="ghost icon" aria-label="Hang up" on.click={escape.back_out()}>
      <Icon name={icons.x}/>
    </button>
  </div>
}
