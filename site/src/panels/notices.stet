// The page's two live regions, which a screen reader reads out when they change.
import ../announcer { Notice }
import ../session

pub view Announcement() {
  <div class="sr-only announcement" aria-live="polite" aria-atomic="true">
    <Afresh notice={session.announcement}/>
  </div>
}

pub view Warning() {
  <div aria-live="polite">
    if session.warning is some(notice) { <Afresh class="warning" notice={notice}/> }
  </div>
}

// Each notice gets a new element, so that it's read out even if its words are the last one's.
view Afresh(notice: Notice, ...p) {
  <p key={notice.number} data-number={notice.number} ...>{notice.text}</p>
}
