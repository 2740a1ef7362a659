// The owl's notebook: its table of elephants, and its latest remarks.
import extra/data_table { column }
import ../session
import ../tips { Tip }
import ../transfers { threshold }

pub view Ledger() {
  live columns = [
    column("name", "Elephant", sortable: false),
    column("racks", "Racks", sortable: false),
    column("trunk", "Trunk", sortable: false),
    column("total", "Total", sortable: false),
    column("wants", "Wants", sortable: false),
    column("gets", "Gets", sortable: false),
  ]
  live table = data_table.table(session.rows, row => "{row.id}", @columns, is_paged: false)

  <section class="panel ledger">
    <data_table.Table
      table={@table}
      label="Elephants"
      empty="No transfer has passed {threshold} packets."
      cards={false}
    >
      view cell(row, field) {
        match field {
          "trunk" => <span class="hue" data-trunk={row.trunk}>{row.trunk}</span>
          "gets" => <span class.cramped={row.is_cramped()}>{row.shown_rate()}</span>
          else => "{@table.cell_text(row, field)}"
        }
      }
    </data_table.Table>
  </section>
}

// A tip takes the story's place, where it can't cover the thing that it's about. The marker is
// always on something, so its tip leaves room for the latest line.
pub view Story() {
  if session.pointer_tip is some(tip) {
    <TipPanel tip={tip}/>
    return
  }

  <ol class="story" class.brief={session.marker_tip is not none}>
    for line in session.lines { <li class.move={line.is_move}>{line.text}</li> }
  </ol>
  if session.marker_tip is some(tip) { <TipPanel tip={tip}/> }
}

view TipPanel(tip: Tip) {
  <aside class="panel tip">
    <b>{tip.title}</b>
    <p>{tip.facts}</p>
    <p class="hint">{tip.hint}</p>
  </aside>
}
