// This is the quick check. test/printed_pages.py looks at the pixels, but needs `--scripts`.
import colors

const styles: Str = embed "scrap.css"

// From 0 for black to 1 for white.
fn lightness(sight: Sight) -> F64 {
  rule = styles.cut_text(".desk.{sight.name} \{ fill: ").1 else panic("it has no fill")
  color = colors.parse(rule.cut(';').0) else panic("its fill isn't a plain color")
  color.to_oklab().0
}

test "a reply isn't printed as its negative" {
  expect lightness(:lit) > 0.8 and lightness(:dark) < 0.5
}
