// One session's actual list, for the teacher to read or print.
import avatar { Avatar }
import calls
import widgets/dialog
import ../../share/presses
import ../../src/rosters { Absentee, Attendee, Roster }
import ./layout { GroupTag, Shell }
import ./session_forms { SessionMenu }
import ./session_parts { SessionLine }

view SessionScreen(id: Text, lesson: Int) at "/groups/{id}/lessons/{lesson}" in Shell {
  live roster = await Server.rosters.one(id, lesson)
  live session = @roster.session

  <title>"Lesson {lesson} with {@session.group.name}"</title>
  <header>
    <hgroup>
      <h1>"Lesson {lesson} with " <a href="/groups/{id}">{@session.group.name}</a></h1>
      <p>{@session.slot.when_and_where_text()}</p>
    </hgroup>
    <div class="row no-print">
      <button on.click={Window.print()}>"Print"</button>
      <SessionMenu
        session={@session}
        has_started={@roster.has_started}
        is_before_today={@roster.is_before_today}
      />
    </div>
  </header>
  <dl class="stats">
    <div><dt>"On the list"</dt><dd>"{@roster.attending.size}"</dd></div>
    <div>
      <dt>"Here for a makeup"</dt><dd>"{@roster.makeup_count}"</dd>
    </div>
    <div><dt>"Away"</dt><dd>"{@roster.away.size}"</dd></div>
    <div><dt>"Free chairs"</dt><dd>"{@roster.free_chairs}"</dd></div>
  </dl>
  <div class="columns">
    <section>
      <h2>
        if @roster.has_started { "Who came" } else { "Who's coming" }
      </h2>
      if @roster.attending.is_empty() { <p class="empty">"Nobody is on the list."</p> }
      <ul class="list attending">
        for attendee in @roster.attending key attendee.member.id {
          <AttendeeRow roster={@roster} attendee={attendee}/>
        }
      </ul>
    </section>
    <section>
      <h2>
        if @roster.has_started { "Who was away" } else { "Who's away" }
      </h2>
      if @roster.away.is_empty() { <p class="empty">"Nobody has given up their seat."</p> }
      <ul class="list absent">
        for absentee in @roster.away key absentee.member.id {
          <AbsenteeRow roster={@roster} absentee={absentee}/>
        }
      </ul>
    </section>
  </div>
}

view AttendeeRow(roster: Roster, attendee: Attendee) {
  live member = attendee.member
  live decision = calls.deciding_on(roster.session)

  fn mark_absent() {
    if attendee.visit is some(visit) {
      detail = if visit.is_makeup {
        "This cancels their makeup, and can't be undone."
      } else {
        "They're in a colleague's seat, and can't be put back in it."
      }

      if not await dialog.confirm(
        "Was {@member.name} absent?",
        detail: detail,
        accept: "Yes, absent",
      ) {
        return
      }
    }

    await Server.rosters.mark_absent(@member.id, @decision.seen, _press: presses.new_id())
  }

  <li>
    <Avatar name={@member.name}/>
    <div>
      <a href="/people/{@member.id}/lessons/{roster.session.lesson}">{@member.name}</a>
      if attendee.visit is some(visit) {
        <small>
          if visit.seat_of is some(holder) {
            "In {holder}'s seat"
          } else {
            "In a former member's seat"
          }
          if visit.is_makeup and visit.regular_group is some(group) {
            ", from " <GroupTag group={group}/>
          }
        </small>
      }
    </div>
    if attendee.visit?.is_makeup == true { <span class="badge success">"Makeup"</span> }
    if roster.has_started {
      <button
        class="ghost small no-print"
        aria-label="Mark {@member.name} absent"
        on.click={await mark_absent()}
      >
        "Mark absent"
      </button>
    }
  </li>
}

view AbsenteeRow(roster: Roster, absentee: Absentee) {
  live member = absentee.member
  live decision = calls.deciding_on(roster.session)

  <li>
    <Avatar name={@member.name}/>
    <div>
      <a href="/people/{@member.id}/lessons/{roster.session.lesson}">{@member.name}</a>
      <small>
        if absentee.makeup is some(session) {
          "Instead: " <SessionLine session={session}/>
        } else {
          <span class="warning">"No makeup booked"</span>
        }
      </small>
    </div>
    if roster.has_started and absentee.is_seat_free and absentee.makeup is none {
      <button
        class="ghost small no-print"
        aria-label="Mark {@member.name} present"
        on.click={
          await Server.rosters.mark_present(@member.id, @decision.seen, _press: presses.new_id())
        }
      >
        "Mark present"
      </button>
    }
  </li>
}
