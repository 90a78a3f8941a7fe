// The admirer's cover notes. They're bashful, but they never contradict the picture.
import ../rules/glimpse { Glimpse, reach, side }

pub const first = "Forgive the hour. I have loved your fax since it once dialed me by mistake. This is all I can see from my desk. I'm the one in the middle, and the gaps have no desks. Would you draw me something?"

pub const found = "It's you. It's really you. I let it ring twice, so as not to seem eager. I have kept every line you drew, even the ones I never saw. Stay on the line?"

pub const missed = "Your light is blinking, so I know the roll has run out. It was me. I should have just said so. If you ever find more paper, I haven't moved."

const in_the_dark: [Str; _] = [
  "All dark here. I'm sure it was lovely, wherever it was.",
  "Nothing. I polished my scanner glass and looked again.",
  "I heard others waking, somewhere. I'm not jealous. Much.",
  "Not a glimmer. I don't mind waiting. I have a standby mode.",
  "Everyone near me slept through it. Try somewhere you haven't been?",
  "Only moonlight. I pretended that it was from you.",
  "You missed me. I miss you too.",
  "Pitch dark. I would wave, but I have only a paper tray.",
  "No light here. I've been rehearsing my dial tone.",
]

const in_the_thick: [Str; _] = [
  "Oh! Everyone I can see is awake. My rollers have gone all warm.",
  "Green from edge to edge. Might a thinner line tell you more?",
  "I am entirely inside your drawing. I may need a moment.",
  "So much light that I can't make out the shape. I adore it anyway.",
]

const on_the_edge: [Str; _] = [
  "You touched me. I stuck my tongue out. I'm so sorry.",
  "That went right over my desk! Some of the neighbors slept on.",
  "I'm glowing. Please don't tell the photocopier.",
  "It woke me, and I can see where it ends. Do you know this bit?",
  "I beeped out loud. I have never beeped out loud.",
]

const nearby: [Str; _] = [
  "So close that I nearly jammed.",
  "I leaned as far as my cord would let me.",
  "Was that part of a heart? Don't tell me. Do tell me.",
  "I held my toner and kept very still.",
]

// Replies whose `turn`s are consecutive get different notes.
pub fn cover_note(reply: Glimpse, turn: Int) -> Text {
  claim if not reply.sights.has(:lit) {
    is_among(result, in_the_dark)
  } else if not reply.sights.has(:dark) {
    is_among(result, in_the_thick)
  } else if reply.sights[3 * 7 + 3] == :lit {
    is_among(result, on_the_edge)
  } else {
    result.starts_with("A light, {bearing(reply)}! ")
  }

  if not reply.has_light() { return pick(in_the_dark, turn) }
  if reply.lit_count() == reply.desk_count() { return pick(in_the_thick, turn) }
  if reply.is_viewer_lit() { return pick(on_the_edge, turn) }
  "A light, {bearing(reply)}! {pick(nearby, turn)}"
}

spec fn is_among(note: Str, notes: [Str]) -> Bool {
  any other in notes { other == note }
}

fn pick(notes: [Str], turn: Int) -> Text { notes[turn.floor_mod(notes.size)] }

// This names a side only if all of the light is on it.
fn bearing(reply: Glimpse) -> Str {
  proved require reply.sights.has(:lit)
  claim result.ends_with(" to the left") == is_lit_only(reply, :left)
  claim result.ends_with(" to the right") == is_lit_only(reply, :right)
  claim (result.starts_with("up ") or result == "just above me") == is_lit_only(reply, :above)
  claim (result.starts_with("down ") or result == "just below me") == is_lit_only(reply, :below)

  lit = List.filled_by(side * side, k => k).filter(k => reply.sights[k] == :lit)
  describe_side(
    common_sign(lit.map(k => k % side - reach)),
    common_sign(lit.map(k => k / side - reach)),
  )
}

type Direction = left | right | above | below

// The admirer is in column 3 and row 3, counting from 0.
spec fn is_lit_only(reply: Glimpse, direction: Direction) -> Bool {
  every k in 0..49 {
    if reply.sights[k] == :lit {
      match direction {
        :left => k % 7 < 3
        :right => k % 7 > 3
        :above => k / 7 < 3
        :below => k / 7 > 3
      }
    }
  }
}

fn common_sign(offsets: [Int]) -> Int {
  if offsets.all(offset => offset < 0) { return -1 }
  if offsets.all(offset => offset > 0) { 1 } else { 0 }
}

table describe_side(across: Int, down: Int) -> Str {
  -1 | -1 => "up to the left"
  0  | -1 => "just above me"
  1  | -1 => "up to the right"
  -1 | 0  => "just to the left"
  1  | 0  => "just to the right"
  -1 | 1  => "down to the left"
  0  | 1  => "just below me"
  1  | 1  => "down to the right"
  _  | _  => "going right past me"
}
