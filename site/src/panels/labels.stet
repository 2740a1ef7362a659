// Words that are laid over the picture. The pointer passes through them to the canvas.
import ../names
import ../scene/tags
import ../session
import ../signs
import ../tree

// These are buttons so that a job can be started from the keyboard.
pub view RackLabels() {
  for rack in 0..tree.rack_count {
    at = session.stage.in_percent(session.stage.letter(rack))
    <button
      class="plain label rack"
      aria-label="Run {session.chosen_job.title} on rack {names.of_rack(rack)}"
      style.left="{at.x}%"
      style.top="{at.y}%"
      on.click={session.run_job(rack)}
    >
      {names.of_rack(rack)}
    </button>
  }
}

pub view NameTags() {
  for tag in session.name_tags {
    (at, size) =
      (session.stage.in_percent(tag.plot.center), session.stage.in_percent(tag.plot.size))
    <span
      class="label tag"
      class.cramped={tag.is_cramped}
      style.left="{at.x}%"
      style.top="{at.y}%"
      style.width="{size.x}%"
      style.height="{size.y}%"
      style.font-size="{tags.font_size(session.stage)}px"
    >
      {tag.name}
    </span>
  }
}

pub view Signs() {
  for trunk, shown in session.signs key trunk {
    sign = shown else continue
    plot = session.stage.sign(trunk)
    (at, size) = (session.stage.in_percent(plot.center), session.stage.in_percent(plot.size))
    <span
      class="label sign"
      class.aimed={session.pointed == :trunk(trunk) or session.marked == :trunk(trunk)}
      data-sign={signs.label(sign)}
      style.left="{at.x}%"
      style.top="{at.y}%"
      style.width="{size.x}%"
      style.height="{size.y}%"
      style.font-size="min(14px, {size.x * 0.19}vw)"
    >
      {signs.label(sign)}
    </span>
  }
}
