// The cards that jobs are dragged from.
import icons { Icon }
import ../jobs { Job }
import ../session

pub view Tray() {
  <div class="tray" role="group" aria-label="Jobs">
    for job in Job.all {
      <button
        class="job"
        aria-pressed={session.chosen_job == job}
        data-tip={job.summary}
        on.pointerdown={session.grab_card(job, event)}
        on.pointermove={session.move(event)}
        on.pointerup={session.release(event)}
        on.pointercancel={session.leave(event)}
        on.click={session.choose(job)}
      >
        <JobIcon job={job}/>
        {job.title}
      </button>
    }
  </div>
}

// The card that follows the pointer.
pub view DraggedCard() {
  if not session.is_dragging_card { return }

  at = session.pointer_at else return

  <div class="job dragged" style.left="{at.x}%" style.top="{at.y}%">
    <JobIcon job={session.chosen_job}/>
  </div>
}

view JobIcon(job: Job) {
  match job {
    :search => <Icon name={icons.rat}/>
    :backup => <Icon name={icons.database_backup}/>
    :shuffle => <Icon name={icons.split}/>
    :training => <Icon name={icons.refresh_cw}/>
  }
}
