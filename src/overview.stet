// The teacher's view of a week, and of who still has a lesson to make up.
import time
import server/backend { Now, Staff, User }
import ./closures { ClosureLabel }
import ./groups { Member }
import ./quebec_time
import ./rosters { Roster }
import ./state { State }
import ./timetable { Plan }

pub data Week {
  monday: time.Date,
  today: time.Date,
  rosters: List<Roster>,
  closures: List<ClosureLabel>,  // this week's, and any others that aren't over
}

// The week that has `day` in it, or else this one.
export query week(staff: Staff, now: Now, db: State, day: time.Date?) -> Week {
  claim if succeeds and db.is_valid() {
    every list in result.rosters { rosters.is_accurate(db, list) }
  }

  today = quebec_time.local(now).date
  monday = (day else today).monday()
  var found = db.sessions.all().to_list()
  found.retain(((_, session)) => session.day().monday() == monday)
  found.sort_by(((_, session)) => session.starts)
  Week {
    monday,
    today,
    rosters: found.map(((key, _)) => rosters.roster(db, staff, key.0, key.1, now)),
    closures: closures.from_day(db, if monday < today { monday } else { today })
      .filter(it => it.last_day >= today or it.first_day.monday() <= monday),
  }
}

pub data Waiting { member: Member, plan: Plan }

export query waiting(staff: Staff, now: Now, db: State) -> List<Waiting> {
  var found = List<Waiting>()
  for id in db.regular_groups.all().keys() {
    // This list only says whether there's a choice, so it needs no warnings.
    for plan in timetable.unbooked_plans(db, db.learner(User.of_staff(staff), id), [], now) {
      if plan.status is :needs_makeup {
        found.push(Waiting { member: groups.member(db, id), plan })
      }
    }
  }

  found.sorted_by(it => (it.plan.session.slot.date, it.member.sort_key()))
}
