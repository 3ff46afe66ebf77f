// Showing the teacher what a slide would do, and doing just that once they confirm it.
import calls
import codec
import sha256 { Sha256 }
import server/backend { Staff, Tx }
import ../share/slots { Slot }
import ./groups { Member }
import ./sessions { SessionLabel }
import ./slide_notices
import ./sliding { SlidePlan }
import ./state { Loss, Move, State }

pub data CanceledMakeup { member: Member, lesson: Int }

// What the teacher sees first. They confirm it by its `digest`, since it may be too long to send
// back.
pub data Preview {
  started: List<SessionLabel>,  // those that would be held again, at their present times
  moved: List<SessionLabel>,
  canceled: List<CanceledMakeup>,
  digest: Text,
}

// This makes the moves on a copy, so that it can't differ from the real change.
pub fn preview(db: State, staff: Staff, moves: [Move], now: Moment) -> Preview {
  claim if succeeds { names_just_the_started(result.started, db, moves, now) }

  var trial = copy db

  // allow(lost-edit): It's a dry run.
  losses = trial.slide(staff, moves, now)
  outcome(started_among(db, moves, now), trial, moves, losses)
}

// It has each session that would move and has started, and no other.
spec fn names_just_the_started(
  named: [SessionLabel],
  before: State,
  moves: [Move],
  now: Moment,
) -> Bool {
  every key: (Text, Int) {
    named.any(it => (it.group.id, it.lesson) == key)
      == (moves.any(it => it.key() == key)
        and before.sessions.row(key) is some(was)
        and was.starts <= now)
  }
}

fn started_among(before: State, moves: [Move], now: Moment) -> List<SessionLabel> {
  claim if succeeds { names_just_the_started(result, before, moves, now) }

  var found = List<SessionLabel>()
  for done, move in moves {
    invariant names_just_the_started(found, before, moves[..done], now)

    if before.session(move.group_id, move.lesson).has_started(now) {
      found.push(sessions.label(before, move.group_id, move.lesson))
    }
  }

  found
}

fn outcome(started: [SessionLabel], after: State, moves: [Move], losses: [Loss]) -> Preview {
  claim if succeeds {
    every loss in losses {
      if loss.is_makeup {
        any it in result.canceled { it.member.id == loss.person_id and it.lesson == loss.lesson }
      }
    }
  }

  moved = moves.map(move => sessions.label(after, move.group_id, move.lesson))
  canceled = losses
    .filter(it => it.is_makeup)
    .sorted_by(it => (it.lesson, it.person_id))
    .map(it => CanceledMakeup { member: groups.member(after, it.person_id), lesson: it.lesson })

  var hash = Sha256()
  for session in started + moved {
    Slot { date, start, end, room } = session.slot
    hash.add("{session.group.id} {session.lesson} {date} {start} {end} {room.size} {room}\n")
  }

  for makeup in canceled { hash.add("{makeup.member.id} {makeup.lesson}\n") }

  Preview {
    started,
    moved,
    canceled: canceled.sorted_by(it => it.member.sort_key()),
    digest: codec.hex(hash.digest()),
  }
}

// Carries out the plan, unless it would do something other than the preview that has this `digest`.
// Its notices begin with `cause`.
pub fn confirm(
  edit db: State,
  edit tx: Tx,
  staff: Staff,
  plan: SlidePlan,
  digest: Str,
  cause: Str,
) {
  for (group_id, slot) in plan.lost_slots { db.lose_slot(group_id, slot) }
  started = started_among(db, plan.moves, tx.now)
  losses = db.slide(staff, plan.moves, tx.now)
  done = outcome(started, db, plan.moves, losses)
  if done.digest != digest {
    fail calls.invalid("Nothing was changed, since the preview was out of date. Check the new one.")
      .with_code("changed_elsewhere")
  }

  slide_notices.tell(edit db, edit tx, staff, cause, done.moved, losses)
}
