// The office gossip, and the buttons that call for Cupid.
import icons { Icon }
import ../cupid
import ../game
import ../speaker { SoundButton }
import ../words/advice

pub view Topbar() {
  <div class="topbar">
    <p class="gossip">{advice.gossip(game.current, game.crosses)}</p>
    <div class="helpers">
      if game.current.stage == :courting { <CupidButtons/> }
      <SoundButton/>
    </div>
  </div>
}

view CupidButtons() {
  <button class="small" disabled={cupid.is_busy} on.click={cupid.doodle_once()}>
    <Icon name={icons.heart}/>
    "Doodle for me"
  </button>
  <button
    class="small"
    on.click={if cupid.is_busy { cupid.give_back_pen() } else { cupid.play_to_end() }}
  >
    <Icon name={if cupid.is_busy { icons.pause } else { icons.play }}/>
    if cupid.is_busy { "Stop Cupid" } else { "Watch Cupid" }
  </button>
}
