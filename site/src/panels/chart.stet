// A chart of what the elephants want and get. The red between the two is what collisions cost.
import ../session

const height = 60

pub view Chart() {
  samples = session.samples
  wanted = samples.map(sample => sample.totals.wanted)
  got = samples.map(sample => sample.totals.got)
  ceiling = max((wanted + got).max() else 0, 48)

  <section class="panel chart">
    <p>
      "Elephants "
      <b class="got">"get {session.totals.got}"</b>
      " of the "
      <b class="wanted">"{session.totals.wanted} they want"</b>
      " each beat"
    </p>
    <svg
      viewBox="0 0 {max(samples.size - 1, 1)} {height}"
      preserveAspectRatio="none"
      aria-hidden="true"
    >
      <polygon class="wanted" points={outline(wanted, ceiling)}/>
      <polygon class="got" points={outline(got, ceiling)}/>
      for k, sample in samples key k {
        if sample.has_owl_move { <line x1={k} x2={k} y1="0" y2={height}/> }

        // The student's mark is shorter, so that it never hides the owl's.
        if sample.has_student_move {
          <line class="yours" x1={k} x2={k} y1={height / 3} y2={height}/>
        }
      }
    </svg>
    <p class="owl-status">{session.owl_status}</p>
  </section>
}

// The corners of the area under a line.
fn outline(values: [Int], ceiling: Int) -> Text {
  tops = List.filled_by(values.size, k => "{k},{height - values[k] * (height - 4) / ceiling}")
  "0,{height} {tops.join(" ")} {values.size - 1},{height}"
}

expect outline([0, 24, 48], 48) == "0,60 0,60 1,32 2,4 2,60"
