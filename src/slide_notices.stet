// Who is told of a closure or a postponement, and in what words.
import server/backend { Staff, Tx }
import ./notices
import ./sessions { SessionLabel }
import ./state { Loss, State }

// Each person whom the slide has touched gets one message, which begins with `cause`.
pub fn tell(
  edit db: State,
  edit tx: Tx,
  staff: Staff,
  cause: Str,
  moved: [SessionLabel],
  losses: [Loss],
) {
  for id, news in news_by_person(db, staff, moved, losses) {
    notices.tell(edit db, edit tx, id, "{cause}{news.text()}")
  }
}

data News {
  group_first: SessionLabel? = none,  // their group's first session that moved
  own_first: SessionLabel? = none,    // the first that moved of those that they have a seat in
  losses: List<Loss> = [],
}

fn news_by_person(
  db: State,
  staff: Staff,
  moved: [SessionLabel],
  losses: [Loss],
) -> Map<Text, News> {
  var news = Map<Text, News>(), groups_seen = Set<Text>()
  for session in moved.sorted_by(it => it.lesson) {
    if groups_seen.add(session.group.id) {
      for id in db.members_of(session.group.id) {
        news.get_or_insert(id, News {}).group_first = session
      }
    }

    for seat in db.seats_in(staff, session.group.id, session.lesson) {
      edit theirs = news.get_or_insert(seat.occupant_id else continue, News {})
      if theirs.own_first is none { theirs.own_first = session }
    }
  }

  for loss in losses {
    news.get_or_insert(loss.person_id, News {}).losses.push(loss)
  }

  news
}

fn News.text(self) -> Text {
  var text = ""
  if @group_first is some(away) and not (@own_first is some(own) and own.lesson <= away.lesson) {
    text.add(" Lesson {away.lesson} with {away.group.name}, which you're away from, is now on ")
    text.add("{away.slot.when_and_where_text()}.")
  }

  if @own_first is some(own) {
    text.add(" Your lesson {own.lesson} with {own.group.name} is now on ")
    text.add("{own.slot.when_and_where_text()}.")
  }

  if not text.is_empty() { text.add(" Check the dates of your later lessons too.") }
  for loss in @losses.sorted_by(it => it.lesson) {
    text.add(
      if loss.is_makeup {
        " Your makeup of lesson {loss.lesson} is canceled."
      } else {
        " You're no longer on your former group's list for lesson {loss.lesson}."
      }
    )
  }

  text
}
