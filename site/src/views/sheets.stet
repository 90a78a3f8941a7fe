// The pages that come out of the player's machine.
import ../game
import ../rules/glimpse { Glimpse }
import ../rules/grid { Spot }
import ../words/directory
import ../words/menus
import ../words/notes
import ./scrap { Scrap }

pub view FirstPage() {
  <LoveNote reply={game.current.introduction()} note={notes.first} page={1}/>
}

// `index` is the reply's place among the exchanges, which come after the first page.
pub view ReplyPage(reply: Glimpse, index: Int) {
  <LoveNote reply={reply} note={notes.cover_note(reply, game.seed +% index)} page={index + 2}/>
}

view LoveNote(reply: Glimpse, note: Str, page: Int) {
  <div class="love-note">
    <Sender from="withheld" page={page}/>
    <div class="picture"><Scrap reply={reply} page={page}/></div>
    <p class="note">{note}</p>
  </div>
}

pub view MenuPage(dialed: Spot, index: Int) {
  live menu = menus.sent_by(dialed)

  <div class="lunch">
    <Sender from="ext. {directory.number(game.current.floor, dialed)}" page={index + 2}/>
    <h2>{@menu.restaurant}</h2>
    for dish in @menu.dishes {
      <p class="dish"><span>{dish.name}</span><span>{dish.price}</span></p>
    }
    <p class="small-print">{@menu.small_print}</p>
  </div>
}

view Sender(from: Str, page: Int) {
  <p class="sender"><span>"From: {from}"</span><span>"P.{page.zero_pad(2)}"</span></p>
}
