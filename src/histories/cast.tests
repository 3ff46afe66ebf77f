// Takes the model's steps on the real server, with each person calling it as themselves.
import calls { Edit, Seen }
import time
import server/scenarios { wait }
import ../../share/slots { Slot }
import ../account { signed_in }
import ../closures { Closing }
import ../dates { march }
import ../groups { GroupLabel }
import ../model { Model, Span, Step, minutes_per_day, teacher_count }
import ../overview
import ../people { invited }
import ../previews { Preview }
import ../quebec_time
import ../rosters
import ../school { Employee, enrolled }
import ../seats
import ../sessions { SessionLabel }
import ../vacations { Days, Outcome }
import ./drawing { group_count, names }

pub fn slot_of(span: Span) -> Slot {
  Slot {
    date: march(1).date.plus_days(span.starts / minutes_per_day) else panic("no such day"),
    start: time.TimeOfDay.from_ms_since_midnight(span.starts % minutes_per_day * 60_000),
    end: time.TimeOfDay.from_ms_since_midnight(span.ends % minutes_per_day * 60_000),
    room: "",
  }
}

fn instant_at(minutes: Int) -> Moment {
  slot = slot_of(Span { starts: minutes, ends: minutes })
  quebec_time.instant(slot.date, slot.start) else panic("no such time")
}

fn days_of(span: Span) -> Days {
  Days { first_day: slot_of(span).date, last_day: slot_of(Span { ..span, starts: span.ends }).date }
}

fn snowstorm(span: Span) -> Closing {
  Days { first_day, last_day } = days_of(span)
  Closing { first_day, last_day, reason: "Snowstorm" }
}

// The server's people and groups, by the model's numbers.
pub data Cast { people: List<Employee>, groups: List<GroupLabel> }

pub fn sign_up_cast() -> Cast {
  (admin, (teacher, teacher_id)) = (signed_in("admin"), invited(names[1], :teacher))
  for group in 0..group_count { _ = admin.send(Server.groups.add("Group {group}")) }
  teachers: List<Employee> = [
    Employee { id: admin.send(Server.account.me()).id, client: admin },
    Employee { id: teacher_id, client: teacher },
  ]

  Cast {
    people: teachers + names[teacher_count..].map(name => enrolled(admin, name, none)),
    groups: admin.send(Server.groups.list()).map(it => it.label),
  }
}

pub fn Cast.label(self, school: Model, group: Int, lesson: Int) -> SessionLabel {
  slot = school.sessions.get((group, lesson)).map(slot_of) else march(1)
  SessionLabel { group: @groups[group], lesson, slot }
}

// Returns none if the step has no preview.
pub fn Cast.preview(self, step: Step) -> Preview? {
  (client, group_id) = (@people[step.caller].client, @groups[step.group].id)
  match step.deed {
    :postpone => client.send(Server.sessions.preview_postponing(group_id, step.lesson))
    :close => client.send(Server.closures.preview(snowstorm(step.span)))
    else => none
  }
}

// `digest` is that of the step's preview, if it has one. Only a vacation's buttons have an outcome.
pub fn Cast.send(self, school: Model, step: Step, digest: Str) -> Outcome? {
  (client, id) = (@people[step.caller].client, @people[step.person].id)
  session = @label(school, step.group, step.lesson)
  (seen, group_id, slot) = (Seen.of(session), session.group.id, slot_of(step.span))
  match step.deed {
    :give_up => client.send(Server.seats.give_up(id, seen))
    :take_back => client.send(Server.seats.take_back(id, seen))
    :book => client.send(Server.seats.book_makeup(id, seen, school.shut_out_by(step)))
    :go_away => return client.send(Server.vacations.go_away(id, days_of(step.span)))
    :come_back => return client.send(Server.vacations.come_back(id, days_of(step.span)))
    :mark_absent => client.send(Server.rosters.mark_absent(id, seen))
    :mark_present => client.send(Server.rosters.mark_present(id, seen))
    :join => client.send(Server.people.set_group(id, group_id))
    :leave => client.send(Server.people.set_group(id, none))
    :add => client.send(Server.sessions.add(group_id, step.lesson, none, slot, []))
    :move =>
      _ = client.send(Server.sessions.change(group_id, step.lesson, Edit.of(session.slot, slot)))
    :postpone => client.send(Server.sessions.postpone(seen, digest))
    :close => _ = client.send(Server.closures.add(snowstorm(step.span), digest))
    :reopen => for it in client.send(Server.overview.week(slot.date)).closures {
      if it.first_day <= slot.date <= it.last_day { client.send(Server.closures.remove(it.id)) }
    }
    :cancel => client.send(Server.sessions.cancel(seen))
    :cancel_from => client.send(Server.sessions.cancel_from(seen))
    // The seconds that the steps take add up, so an hour in the model is never less on the server.
    :wait if step.span.starts > school.now => {
      wait(instant_at(step.span.starts) - instant_at(school.now), jumps: 1)
      wait(3s)  // for the server to notice what's due
    }
    :wait => {}
  }

  none
}
