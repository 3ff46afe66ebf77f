// The teacher's first screen.
import avatar { Avatar }
import icons { Icon }
import time
import ../../share/periods { Period }
import ../../share/slots
import ../../src/overview { Waiting, Week }
import ../../src/rosters { Roster }
import ./closure_parts { CloseDaysDialog, ClosureList }
import ./layout { GroupTag, Shell }

view WeekScreen(day: time.Date? = none) at "/week" in Shell {
  live week = await Server.overview.week(day)
  live waiting = await Server.overview.waiting()
  var is_closing = false
  live has_closed_day =
    @week.closures.any(it => Period(it.first_day, it.last_day).touches_week_of(@week.monday))

  <title>"Schedule"</title>
  <header>
    <hgroup>
      <h1>"Week of {slots.month_and_day_text(@week.monday)}, {@week.monday.year}"</h1>
      <p>"Open a session for its list."</p>
    </hgroup>
    <nav class="row" aria-label="Weeks">
      if @week.monday.plus_days(-7) is some(earlier) {
        <a class="button icon" href="/week?day={earlier}" aria-label="Previous week">
          <Icon name={icons.chevron_left}/>
        </a>
      }
      <a class="button" href="/week">"This week"</a>
      if @week.monday.plus_days(7) is some(later) {
        <a class="button icon" href="/week?day={later}" aria-label="Next week">
          <Icon name={icons.chevron_right}/>
        </a>
      }
    </nav>
    <button on.click={@is_closing = true}><Icon name={icons.calendar_off}/>"Close days"</button>
  </header>
  if @is_closing { <CloseDaysDialog on.close={@is_closing = false}/> }
  if @week.rosters.is_empty() and not @has_closed_day {
    <div class="empty">
      <p>"There are no sessions this week."</p>
      <a href="/groups">"Enter groups and their sessions"</a>
    </div>
  } else {
    <Board week={@week}/>
  }
  <ClosureList closures={@week.closures} can_remove={true}/>
  <section>
    <h2>"Still to be made up"</h2>
    if @waiting.is_empty() { <p class="muted">"Nobody is looking for a makeup."</p> }
    <ul class="list waiting">
      for entry in @waiting key "{entry.member.id} {entry.plan.lesson}" {
        <WaitingRow entry={entry}/>
      }
    </ul>
  </section>
}

view Board(week: Week) {
  <div class="board">
    for offset in 0..7 {
      date = week.monday.plus_days(offset) else continue
      of_day = week.rosters.filter(roster => roster.session.slot.date == date)
      closures = week.closures.filter(it => Period(it.first_day, it.last_day).covers(date))
      is_idle = of_day.is_empty() and closures.is_empty()
      is_weekend = date.weekday() > 5
      if is_weekend and is_idle { continue }
      <div class="day" class.idle={is_idle}>
        <h2 aria-current={if date == week.today { "date" }}>
          {slots.day_text(date)}
        </h2>
        for closure in closures {
          <p class="closed"><b>"Closed: "</b>{closure.reason}</p>
        }
        for roster in of_day key "{roster.session.group.id} {roster.session.lesson}" {
          <SessionTile roster={roster}/>
        }
      </div>
    }
  </div>
  <p class="legend muted">
    <span><i class="chair regular"></i>"Regular"</span>
    <span><i class="chair visitor"></i>"Makeup"</span>
    <span><i class="chair free"></i>"Free chair"</span>
  </p>
}

view SessionTile(roster: Roster) {
  live session = roster.session
  live visitors = roster.makeup_count
  live free = roster.free_chairs

  <a
    class="card stack tile tint-{@session.group.hue}"
    href="/groups/{@session.group.id}/lessons/{@session.lesson}"
  >
    <GroupTag group={@session.group}/>
    <h3>"Lesson {@session.lesson}"</h3>
    <small class="muted">{@session.slot.hours_text()}<br/>{@session.slot.room}</small>
    <span class="chairs" aria-hidden="true">
      for _ in 0..roster.attending.size - @visitors { <i class="chair regular"></i> }
      for _ in 0..@visitors { <i class="chair visitor"></i> }
      for _ in 0..@free { <i class="chair free"></i> }
    </span>
    <small class="count">
      "{roster.attending.size} on the list"
      if @visitors > 0 { " ({@visitors.with_noun("makeup", "makeups")})" }
      if @free > 0 { ", {@free} free" }
    </small>
  </a>
}

view WaitingRow(entry: Waiting) {
  live plan = entry.plan

  <li>
    <Avatar name={entry.member.name}/>
    <div>
      <a href="/people/{entry.member.id}/lessons/{@plan.lesson}">
        "{entry.member.name}, lesson {@plan.lesson}"
      </a>
      <small>
        "Away from {@plan.session.group.name} on {slots.day_text(@plan.session.slot.date)}"
      </small>
    </div>
    if not @plan.choices.is_empty() {
      <span class="badge success">"A chair is free"</span>
    } else if @plan.full_count > 0 {
      <span class="badge warning">"Waiting for a chair"</span>
    } else {
      <span class="badge danger">"No session fits"</span>
    }
  </li>
}
