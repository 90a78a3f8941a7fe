// Flat shapes, painted one over another. A shape is given by a pixel's distance from its outline,
// which is negative inside it.
import shading { Rgb, Vec2, abs, black, saturate, vec2 }

// One pixel's paint so far. `color` needs light to be seen, and `glow` gives its own. `blur` is the
// width of the pixel, over which edges fade.
pub data Paint { color: Rgb, glow: Rgb = black, blur: F32 }

pub fn coverage(distance: F32, blur: F32) -> F32 { saturate(0.5 - distance / blur) }

pub fn Paint.fill(edit self, distance: F32, color: Rgb) {
  amount = coverage(distance, @blur)
  @color = @color.mix(color, amount)
  @glow = @glow * (1 - amount)
}

pub fn Paint.shine(edit self, distance: F32, glow: Rgb) {
  amount = coverage(distance, @blur)
  @color = @color * (1 - amount)
  @glow = @glow.mix(glow, amount)
}

// Adds light without hiding what is there.
pub fn Paint.tint(edit self, distance: F32, glow: Rgb) { @glow += glow * coverage(distance, @blur) }

pub fn Paint.shadow(edit self, distance: F32) {
  @color = @color * (1 - 0.6 * coverage(distance, @blur + 0.07))
}

pub fn Paint.under(self, light: Rgb) -> Rgb { @color * light + @glow }

pub fn disc(at: Vec2, x: F32, y: F32, radius: F32) -> F32 { (at - vec2(x, y)).length() - radius }

// A rounded rectangle that's centered on (x, y).
pub fn slab(at: Vec2, x: F32, y: F32, width: F32, height: F32, corner: F32) -> F32 {
  beyond = (at - vec2(x, y)).abs() - vec2(width, height) / 2 + corner
  beyond.max(Vec2.zero()).length() + min(max(beyond.x, beyond.y), 0) - corner
}

pub fn line(at: Vec2, from: Vec2, to: Vec2, radius: F32) -> F32 {
  along = saturate((at - from).dot(to - from) / max((to - from).length_squared(), 1e-9))
  (at - from.mix(to, along)).length() - radius
}

pub fn outline(distance: F32, width: F32) -> F32 { abs(distance) - width / 2 }

// A heart that reaches about 1 from the origin. This grows in step with `at`, so each of its
// contours is a heart too.
pub fn heart(at: Vec2) -> F32 {
  lift = (abs(at.x) * at.length()).sqrt() * 0.62 - at.length() * 0.3
  vec2(at.x, at.y * 1.15 + lift).length() - 0.9
}
