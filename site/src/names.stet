// What the page calls things.
import ./tree { Rack }

const letters: [Literal; 8] = ["A", "B", "C", "D", "E", "F", "G", "H"]

pub fn of_rack(rack: Rack) -> Str { letters[rack] }
