// How the office directory lists a machine.
import ../rules/floor { Floor }
import ../rules/grid { Spot }

const departments: List<Text> = [
  "Accounts Receivable",
  "Lost Property",
  "Forward Planning",
  "Backward Planning",
  "Complaints",
  "Compliments",
  "Paper Clips",
  "Mergers",
  "Small Print",
  "Long Division",
  "Pending",
  "Sundries",
  "Second Thoughts",
  "Internal Affairs",
  "Kind Regards",
  "Any Other Business",
  "Unsent Mail",
]

pub fn number(floor: Floor, spot: Spot) -> Text { floor.extension(spot).zero_pad(5) }

pub fn department(floor: Floor, spot: Spot) -> Text {
  room = floor.rooms.first_where(room => room.has(spot)) else return "The Corridor"
  departments[room.style % departments.size]
}

pub fn listing(floor: Floor, spot: Spot) -> Text {
  "ext. {number(floor, spot)}, in {department(floor, spot)}"
}
