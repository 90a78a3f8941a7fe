// What the floor shows of the correspondence, while no new drawing is under way.
import ./grid { Spot }

// A page that has a picture. Each `index` here is a place among the exchanges.
pub type Page = first | reply(index: Int)

// A tracing lies over the drawing that its page answered. The first page answered none.
pub type Showing = nothing | drawing(index: Int) | tracing(page: Page, middle: Spot)

// The exchange whose drawing lights the floor.
pub fn Showing.lit_index(self) -> Int? {
  match self {
    :drawing(index) | :tracing(:reply(index), _) => index
    :nothing | :tracing(:first, _) => none
  }
}

pub fn Showing.traced_page(self) -> Page? {
  if self is :tracing(page, _) { page } else { none }
}

pub fn Showing.tracing_middle(self) -> Spot? {
  if self is :tracing(_, middle) { middle } else { none }
}
