// What the page calls things.
import ./tree { Rack, Route, Trunk }

const letters: [Literal; 8] = ["A", "B", "C", "D", "E", "F", "G", "H"]
const hues: [Literal; 4] = ["jade", "azure", "violet", "amber"]

// There are more of these than the tree can hold elephants.
pub const for_elephants: List<Text> = [
  "Tembo", "Amara", "Kibo", "Zuri", "Jabu", "Nala", "Duma", "Imani", "Sefu", "Pendo", "Baraka",
  "Lulu", "Moyo", "Tatu", "Enzi", "Wema", "Faraji", "Rehema", "Chane", "Gasira",
]

pub fn of_rack(rack: Rack) -> Str { letters[rack] }

pub fn of_trunk(trunk: Trunk) -> Literal { hues[trunk] }

pub fn of_route(route: Route) -> Text { "{of_rack(route.from)} → {of_rack(route.to)}" }
