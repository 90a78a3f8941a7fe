// The nibs, and the hand that moves the view.
import icons { Icon }
import ../controls
import ../game
import ../pen
import ../rules/drawing { Nib }

pub view Toolbar() {
  <div class="toolbar" role="group" aria-label="Tools">
    for nib in Nib.all {
      <button
        class="ghost"
        aria-pressed={pen.nib == nib and not controls.is_moving and not game.is_tracing}
        data-tip="{(nib.radius * 2 + 1).with_noun("desk", "desks")} wide. It uses {nib.price} mm of paper for each desk that it travels."
        on.click={controls.take_pen(nib)}
      >
        <span class="nib nib-{nib.name}"></span>
        {nib.label}
      </button>
    }
    <button
      class="ghost"
      aria-pressed={controls.is_moving}
      data-tip="Or drag with Shift, the right button or two fingers."
      on.click={controls.take_hand()}
    >
      <Icon name={icons.hand}/>
      "Move"
    </button>
  </div>
}
