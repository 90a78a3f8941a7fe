// Outlines that fit a square from -1 to 1, and are traced as `along` goes from 0 to 1.
import math { tau }
import shading { Vec2, cos, sin, vec2 }

// It starts and ends at the tip.
pub fn heart(along: F32) -> Vec2 {
  angle = (along + 0.5) * tau
  height = 13 * cos(angle) - 5 * cos(2 * angle) - 2 * cos(3 * angle) - cos(4 * angle)
  vec2(sin(angle).powi(3), (-2.5 - height) / 14.5)
}

expect (heart(0) - vec2(0, 1)).length() < 0.001
