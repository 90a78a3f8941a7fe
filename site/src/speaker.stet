// The machine's loudspeaker, which listens to the game.
import browser
import icons { Icon }
import ./game
import ./phone
import ./tunes { Tone }
import ./words/directory

const loudness = 0.05

var is_on = true

// A browser allows sound only after a click or a key press, so this is made for the first tune.
var audio: AudioContext? = none

// Tunes reach the loudspeaker by these lines. Cutting one loses all that's on it, and the next tune
// gets a new one.
type Line = call | news
var lines = Map<Line, GainNode>()

// A game that has just been read back has no news in it.
var has_opened = false

task announce_calls {
  restart on phone.is_ringing

  cut(:call)
  if phone.is_ringing and phone.picked is some(spot) {
    play(:call, tunes.dialing(directory.number(game.current.floor, spot)))
  }
}

task announce_answers {
  restart on game.current.exchanges.size, game.current.stage

  if not replace(edit @has_opened, true) { return }
  if game.current.stage == :united { return play(:news, tunes.wedding) }
  match game.current.exchanges.last() {
    some(:letter(_, reply)) =>
      play(:news, if reply.has_light() { tunes.saw_light } else { tunes.saw_nothing })
    some(:wrong_number(_, _)) => play(:news, tunes.lunch)
    none => {}
  }
}

fn play(line: Line, tune: [Tone]) {
  if not @is_on { return }
  if @audio is none and window.supports("AudioContext") { @audio = AudioContext() }
  context = @audio else return
  if not @lines.has(line) {
    @lines[line] = GainNode(context)
    @lines[line].connect(context.destination)
  }

  for tone in tune { schedule(tone, context, @lines[line]) }
}

fn cut(line: Line) {
  if @lines.swap_remove(line) is some(outlet) { outlet.disconnect() }
}

fn hush() {
  for line in Line.all { cut(line) }
}

// The volume is ramped at both ends, or each tone would click.
fn schedule(tone: Tone, context: AudioContext, outlet: GainNode) {
  start = context.current_time + tone.start
  wave = OscillatorNode(context, frequency: tone.pitch, type: :triangle)
  volume = GainNode(context)
  volume.gain.set_value_at_time(0.0, start)
  volume.gain.linear_ramp_to_value_at_time(loudness, start + 0.01)
  volume.gain.linear_ramp_to_value_at_time(0.0, start + tone.length)
  wave.connect(volume)
  volume.connect(outlet)
  wave.start(start)
  wave.stop(start + tone.length)
}

fn toggle() {
  @is_on = not @is_on
  if not @is_on { hush() }
}

pub view SoundButton() {
  <button class="small icon" aria-label="Sound" aria-pressed={@is_on} on.click={toggle()}>
    <Icon name={if @is_on { icons.volume_2 } else { icons.volume_x }}/>
  </button>
}
