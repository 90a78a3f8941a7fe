// The lunch menus that wrong numbers send.
import random
import ../rules/grid { Spot }

pub data Dish { key name: Text, price: Text }
pub data Menu { restaurant: Text, dishes: List<Dish>, small_print: Text }

const restaurants: List<Text> = [
  "Ray's Other Pizza",
  "The Toner Kebab",
  "Wok In Progress",
  "Deli Deadline",
  "Soup & Staples",
  "Carbon Copy Café",
  "The Paper Jam",
  "Taco Memorandum",
  "Pita Cash",
  "Quarterly Quiche",
  "Naan Disclosure",
  "Out of Office Oysters",
]

const dishes: List<Text> = [
  "Soup for one",
  "Cold shoulder",
  "Artichoke hearts",
  "Sour grapes",
  "Humble pie",
  "Other fish, fried",
  "Ham in triplicate",
  "Stuffed dates",
  "Half a pear",
  "Unrequited loaf",
  "Crushed potatoes",
  "Egg, on face",
  "Collated club",
  "Lonely gnocchi",
  "Fool, gooseberry",
  "Bittersweet tart",
  "Shredded wheat",
  "Miso sorry",
]

const small_prints: List<Text> = [
  "We deliver. We do not love you.",
  "Free pickle with any heartbreak.",
  "Who is this? It's three in the morning.",
  "No substitutions, in lunch or in life.",
  "Ask about our table for one.",
  "Happily married to a shredder.",
]

// The same machine always sends the same menu.
pub fn sent_by(spot: Spot) -> Menu {
  var rng = random.new(spot.index())
  chosen = rng.sample(dishes, 4)
  Menu {
    restaurant: restaurants[rng.below(restaurants.size)],
    dishes: chosen.map(name => Dish { name, price: "{rng.between(2, 9)}.{rng.below(10)}5" }),
    small_print: small_prints[rng.below(small_prints.size)],
  }
}
