// The pages that come out of the player's machine.
import ../game
import ../rules/glimpse { Glimpse }
import ../words/notes
import ./scrap { Scrap }

pub view FirstPage() {
  <LoveNote reply={game.current.introduction()} note={notes.first} page={1}/>
}

// `index` is the reply's place among the exchanges, which come after the first page.
pub view ReplyPage(reply: Glimpse, index: Int) {
  <LoveNote reply={reply} note={notes.cover_note(reply, game.seed +% index)} page={index + 2}/>
}

view LoveNote(reply: Glimpse, note: Str, page: Int) {
  <div class="love-note">
    <p class="sender"><span>"From: withheld"</span><span>"P.{page.zero_pad(2)}"</span></p>
    <div class="picture"><Scrap reply={reply} page={page}/></div>
    <p class="note">{note}</p>
  </div>
}
