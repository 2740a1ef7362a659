// The words on a trunk's sign, and the reason behind them.
import ./cables { capacity }
import ./names
import ./network { Network }
import ./notebook { Notebook }
import ./scheduler { Sign }
import ./tree { Trunk }

pub table label(sign: Sign) -> Literal {
  :here_now   => "Here now"
  :snipped(_) => "Snipped"
  :has_room   => "Has room"
  :no_room(_) => "No room"
}

pub fn heading(sign: Sign, trunk: Trunk) -> Text { "{label(sign)} on {names.of_trunk(trunk)}" }

// Why the elephant with this id is shown this sign.
pub fn reason(sign: Sign, id: Int, network: Network, notebook: Notebook) -> Text {
  row = notebook.rows[id]
  match sign {
    :here_now => "This trunk gives the path that {row.name} has."
    :snipped(cable) => "{names.capitalized(names.of_cable(cable))} is snipped."
    :has_room => "Every cable on this path has room for {row.name}'s {row.wants} a beat."
    :no_room(cable) => {
      rivals = network.herd().filter(other => other.id != id and other.route.crosses(cable))
      wishes = rivals.map(rival => "{notebook.rows[rival.id].name} wants {rival.demand}").join(", ")
      limit = "{names.capitalized(names.of_cable(cable))} can carry {capacity} a beat."
      "{limit} {wishes}, and {row.name} would add {row.wants}."
    }
  }
}
