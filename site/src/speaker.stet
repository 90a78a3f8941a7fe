// The machine's loudspeaker, which listens to the game.
import browser
import icons { Icon }
import ./game
import ./phone
import ./tunes { Tone }
import ./words/directory

const loudness = 0.05

// A tune that's set off by the press that starts the sound waits this long for it, at most.
const time_to_start = 500ms

var is_on = true

// A browser may allow sound only during a press, so this is made at the first one.
var audio: AudioContext? = none

// Tunes reach the loudspeaker by these lines. Cutting one loses all that's on it, and the next tune
// gets a new one.
type Line = call | news
var lines = Map<Line, GainNode>()

// While Sound is off, nothing is connected to the loudspeaker.
tested claim if not @is_on { @lines.is_empty() }

// A game that has just been read back has no news in it.
var has_opened = false

// Browsers differ on which of these counts as a press. They're heard on the way down, since a key
// never bubbles out of a dialog.
task hear_presses {
  window.on_pointerdown(_ => wake(), capture: true)
  window.on_pointerup(_ => wake(), capture: true)
  window.on_click(_ => wake(), capture: true)
  window.on_keydown(_ => wake(), capture: true)
  await until false
}

action wake() {
  restart if running

  if not @is_on { return }
  if @audio is none and window.supports("AudioContext") { @audio = AudioContext() }
  context = @audio else return
  if context.state == :running { return }
  hush()

  // A browser that refuses may fail, or never answer. Either way, the next press asks again.
  await race(() => await context.resume() catch _ {}, () => await sleep(time_to_start))
  if context.state != :running { hush() }
}

// The sound's clock stands still while it's suspended, so any tune that was kept would come late.
task drop_suspended_tunes {
  run while @audio is some(context)

  context.on_statechange(_ => if is_asleep(context) { hush() })
  await until false
}

fn is_asleep(context: AudioContext) -> Bool { context.state != :running and not wake.running }

task announce_calls {
  restart on phone.is_ringing

  cut(:call)
  if phone.ringing is some(spot) {
    play(:call, tunes.dialing(directory.number(game.current.floor, spot)))
  }
}

task announce_answers {
  restart on game.current.exchanges.size, game.current.stage

  if not replace(edit @has_opened, true) { return }
  if game.current.stage == :united { return play(:news, tunes.wedding) }
  match game.current.exchanges.last() {
    some(:letter(_, reply)) =>
      play(:news, if reply.has_light() { tunes.saw_light } else { tunes.saw_nothing })
    some(:wrong_number(_, _)) => play(:news, tunes.lunch)
    none => {}
  }
}

fn play(line: Line, tune: [Tone]) {
  claim if not old @is_on { schedule never called }

  if not @is_on { return }
  context = @audio else return
  if is_asleep(context) { return }
  if not @lines.has(line) {
    @lines[line] = GainNode(context)
    @lines[line].connect(context.destination)
  }

  for tone in tune { schedule(tone, context, @lines[line]) }
}

fn cut(line: Line) {
  if @lines.swap_remove(line) is some(outlet) { outlet.disconnect() }
}

fn hush() {
  for line in Line.all { cut(line) }
}

// The volume is ramped at both ends, or each tone would click.
fn schedule(tone: Tone, context: AudioContext, outlet: GainNode) {
  start = context.current_time + tone.start
  wave = OscillatorNode(context, frequency: tone.pitch, type: :triangle)
  volume = GainNode(context)
  volume.gain.set_value_at_time(0.0, start)
  volume.gain.linear_ramp_to_value_at_time(loudness, start + 0.01)
  volume.gain.linear_ramp_to_value_at_time(0.0, start + tone.length)
  wave.connect(volume)
  volume.connect(outlet)
  wave.start(start)
  wave.stop(start + tone.length)
}

fn toggle() {
  @is_on = not @is_on
  if @is_on { wake() } else { hush() }
}

pub view SoundButton() {
  <button class="small icon" aria-label="Sound" aria-pressed={@is_on} on.click={toggle()}>
    <Icon name={if @is_on { icons.volume_2 } else { icons.volume_x }}/>
  </button>
}
