// A chart of what the elephants want and get. The red between the two is what collisions cost.
import ../history { Sample, most_samples }
import ../session

const height = 60

pub view Chart() {
  samples = session.samples
  latest = samples.last() else return
  ceiling = max(samples.map(sample => max(sample.wanted, sample.got)).max() else 0, 48)

  <section class="panel chart">
    <p>
      "Elephants "
      <b class="got">"get {latest.got}"</b>
      " of the "
      <b class="wanted">"{latest.wanted} they want"</b>
      " each beat"
    </p>
    <svg viewBox="0 0 {most_samples - 1} {height}" preserveAspectRatio="none" aria-hidden="true">
      <polygon class="wanted" points={outline(samples.map(sample => sample.wanted), ceiling)}/>
      <polygon class="got" points={outline(samples.map(sample => sample.got), ceiling)}/>
      for k, sample in samples key k {
        x = most_samples - samples.size + k
        if sample.has_move { <line x1={x} x2={x} y1="0" y2={height}/> }
      }
    </svg>
    <p class="owl-status">{session.owl_status}</p>
  </section>
}

// The corners of the area under a line, whose latest value is at the right edge.
fn outline(values: [Int], ceiling: Int) -> Text {
  left = most_samples - values.size
  tops =
    List.filled_by(values.size, k => "{left + k},{height - values[k] * (height - 4) / ceiling}")
  "{left},{height} {tops.join(" ")} {most_samples - 1},{height}"
}

expect outline([0, 24, 48], 48) == "117,60 117,60 118,32 119,4 119,60"
