// The admirer's picture, as a tired fax machine prints it. Each desk has ten units by ten. The
// streaks are far thinner than that, so they never hide one.
import shading { random }
import ../rules/glimpse { Glimpse, Sight, reach, side }

// `page` chooses the streaks.
pub view Scrap(reply: Glimpse, page: Int) {
  <svg
    class="scrap"
    viewBox="-2 -2 74 74"
    role="img"
    aria-label="{reply.lit_count()} of {reply.desk_count()} desks are lit"
  >
    <rect class="ink" x="-2" y="-2" width="74" height="74"/>
    for row in 0..side {
      for column in 0..side {
        <g transform="translate({F64(column * 10) + chance(page, row) - 0.5} {row * 10})">
          <Desk sight={reply.at(column, row)} is_viewer={row == reach and column == reach}/>
        </g>
      }
    }
    for k in 0..26 {
      <rect
        class="streak"
        x={chance(page, k + 10) * 60.0 - 30.0}
        y={chance(page, k + 40) * 74.0 - 2.0}
        width="74"
        height={0.15 + chance(page, k + 70) * 0.4}
      />
    }
    for k in 0..12 {
      <rect
        class={if k < 5 { "streak" } else { "smear" }}
        x={chance(page, k + 100) * 70.0}
        y="-2"
        width={0.2 + chance(page, k + 120) * 0.7}
        height="74"
      />
    }
  </svg>
}

fn chance(page: Int, which: Int) -> F64 { F64(random(page * 200 + which)) }

view Desk(sight: Sight, is_viewer: Bool) {
  <g class="desk {sight.name}">
    if is_viewer {
      <path class="viewer" d="M5 9.4C-3 4 1.6-1.8 5 2.6 8.4-1.8 13 4 5 9.4Z"/>
    } else if sight != :no_desk {
      <path d="M1 3h2V1h4v2h2v5.6H1Z"/>
      <path
        class="eyes"
        d={if sight == :lit { "M3.6 4.8v1.4M6.4 4.8v1.4" } else { "M2.8 5.8h1.4M5.8 5.8h1.4" }}
      />
    }
  </g>
}
