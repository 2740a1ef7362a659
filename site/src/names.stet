// What the page calls things.
import ./tree { Cable, Rack, Route, Trunk, twig_count }

const letters: [Literal; 8] = ["A", "B", "C", "D", "E", "F", "G", "H"]
const hues: [Literal; 4] = ["jade", "azure", "violet", "amber"]

// There are more of these than the tree can hold elephants.
pub const for_elephants: List<Text> = [
  "Tembo", "Amara", "Kibo", "Zuri", "Jabu", "Nala", "Duma", "Imani", "Sefu", "Pendo", "Baraka",
  "Lulu", "Moyo", "Tatu", "Enzi", "Wema", "Faraji", "Rehema", "Chane", "Gasira",
]

pub fn of_rack(rack: Rack) -> Str { letters[rack] }

pub fn of_trunk(trunk: Trunk) -> Literal { hues[trunk] }

pub fn of_route(route: Route) -> Text { "{of_rack(route.from)} → {of_rack(route.to)}" }

pub fn of_cable(cable: Cable) -> Text {
  if cable < twig_count {
    return "rack {of_rack(cable / 2)}'s twig to the {if cable % 2 == 0 { "left" } else { "right" }} fork"
  }

  first_rack = (cable - twig_count) / 4 * 2
  "the {of_trunk(cable % 4)} bough to {of_rack(first_rack)} and {of_rack(first_rack + 1)}"
}

pub fn capitalized(name: Str) -> Text { "{name[..1].upper_ascii()}{name[1..]}" }
