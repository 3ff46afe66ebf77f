// How a session looks wherever it's listed.
import ../../share/slots
import ../../src/sessions { SessionLabel }
import ./layout { GroupTag }

// A leaf of a calendar. It repeats what's written beside it, so screen readers skip it.
pub view DateLeaf(session: SessionLabel) {
  <span class="leaf tint-{session.group.hue}" aria-hidden="true">
    <span>{slots.weekday_text(session.slot.date)}</span>
    <b>"{session.slot.date.day}"</b>
  </span>
}

pub view SessionLine(session: SessionLabel) {
  <span class="when">{session.slot.when_and_where_text()}</span>
  " "
  <GroupTag group={session.group}/>
}
