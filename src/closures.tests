// Closing days. school.tests has the schedule.
import calls { Edit, ExportCall, Seen }
import tasks
import test_tabs { BrowserTab, css }
import server/scenarios { Checkpoint, wait }
import ./dates { closing, in_a, in_b, march, noon }
import ./mailboxes { mailbox, quiet_checkpoint }
import ./main { play }
import ./overview
import ./school { School, add_group, add_pine, enrolled, open_school }
import ./screens { oak_held_again, outdated }
import ./seats
import ./sessions
import ./timetable

with scenarios

// How many notices and mails Ann, Al, Bo, Bea and Cy have each had.
fn message_counts(school: School, since: Checkpoint) -> List<(Int, Int)> {
  wait(1m)
  [
    ("ann", school.ann),
    ("al", school.al),
    ("bo", school.bo),
    ("bea", school.bea),
    ("cy", school.cy),
  ].map(((name, it)) => (it.notices().size, mailbox(name, since).mails().size))
}

fn canceled(shown: Preview) -> List<(Text, Int)> {
  shown.canceled.map(it => (it.member.name, it.lesson))
}

test "a closed day moves just its group, and stays empty until it's reopened" {
  play(() => {
    school = open_school()
    since = quiet_checkpoint()
    id = school.close(closing(8))
    expect school.slots(school.oak) == [march(1), march(15), march(22)]
    expect message_counts(school, since) == [(1, 1), (1, 1), (0, 0), (0, 0), (0, 0)]
    expect school.al.notices() == [
      "Closed Mon, Mar 8, 2027 (Holiday). Your lesson 2 with Oak is now on Mon, Mar 15, 12:00–13:00. Check the dates of your later lessons too.",
    ]
    expect mailbox("al", since)
      .newest_line()
      .starts_with("Closed Mon, Mar 8, 2027 (Holiday). Your lesson 2")

    moving_elm = Server.sessions.change(school.elm, 2, Edit.of(march(10), march(8)))
    expect school.teacher.send(moving_elm) fails e
      and e.message == "Mon, Mar 8 is closed (Holiday)."
    expect school.ann.client.send(Server.closures.remove(id)) fails e and e.kind is :forbidden
    school.teacher.send(Server.closures.remove(id))
    expect school.teacher.send(moving_elm) == march(8)
    expect school.slots(school.oak) == [march(1), march(15), march(22)]
  })
}

test "all groups move together, so a makeup that's still in order is kept" {
  play(() => {
    school = open_school()
    school.bo.give_up(school.session(school.elm, 2))
    school.ann.book(school.session(school.elm, 2))
    since = quiet_checkpoint()
    shown = school.teacher.send(Server.closures.preview(closing(8, 12)))
    expect shown.moved.size == 7 and shown.canceled.is_empty()
    _ = school.teacher.send(Server.closures.add(closing(8, 12), shown.digest))

    expect school.slots(school.oak) == [march(1), march(15), march(22)]
    expect school.slots(school.elm) == [march(3), march(17), march(24)]
    expect school.slots(school.fir) == [march(16), march(23), march(30)]
    expect school.list(school.elm, 2) == ["Ann", "Bea"]
    expect message_counts(school, since) == [(1, 1), (1, 1), (1, 1), (1, 1), (1, 1)]
    expect school.ann.notices() == [
      "Closed Mon, Mar 8 to Fri, Mar 12, 2027 (Holiday). Your lesson 2 with Elm is now on Wed, Mar 17, 12:00–13:00. Check the dates of your later lessons too.",
    ]
  })
}

test "a makeup that's booked after the preview has to be shown before it's canceled" {
  play(() => {
    school = open_school()
    first = school.teacher.send(Server.closures.preview(closing(10)))
    expect first.moved.map(it => (it.group.name, it.lesson, it.slot))
      == [("Elm", 2, march(17)), ("Elm", 3, march(24))]
    expect first.canceled.is_empty()
    school.bo.give_up(school.session(school.elm, 2))
    school.ann.book(school.session(school.elm, 2))
    since = quiet_checkpoint()

    expect school.teacher.send(Server.closures.add(closing(10), first.digest)) fails e
      and e.message == outdated
    expect school.slots(school.elm) == [march(3), march(10), march(17)]
    expect school.list(school.elm, 2) == ["Ann", "Bea"]
    expect message_counts(school, since).all(it => it == (0, 0))

    second = school.teacher.send(Server.closures.preview(closing(10)))
    expect second.moved == first.moved and canceled(second) == [("Ann", 2)]
    _ = school.teacher.send(Server.closures.add(closing(10), second.digest))
    expect school.ann.client.send(Server.timetable.mine()).plans.map(it => it.status)
      == [:regular, :needs_makeup, :regular]
    expect school.ann.notices()
      == ["Closed Wed, Mar 10, 2027 (Holiday). Your makeup of lesson 2 is canceled."]
    expect message_counts(school, since) == [(1, 1), (0, 0), (1, 2), (1, 1), (0, 0)]
    expect mailbox("bo", since).subjects().has("A chair is free for lesson 2")
    school.ann.take_back(school.session(school.oak, 2))
    expect school.list(school.elm, 2) == ["Bea"]
  })
}

test "of two makeups that no longer go together, the lower lesson's is kept" {
  play(() => {
    school = open_school()
    (elm, fir) = (school.session(school.elm, 3), school.session(school.fir, 2))
    school.bo.give_up(elm)
    school.ann.book(elm)
    school.cy.give_up(fir)
    school.ann.book(fir)
    _ = school.close(closing(16))
    expect school.slots(school.fir) == [march(9), march(23), march(30)]
    expect school.list(school.fir, 2) == ["Ann"] and school.list(school.elm, 3) == ["Bea"]
    expect school.ann.notices() == [
      "Closed Tue, Mar 16, 2027 (Holiday). Your lesson 2 with Fir is now on Tue, Mar 23, 12:00–13:00. Check the dates of your later lessons too. Your makeup of lesson 3 is canceled.",
    ]
  })
}

test "each day of the week keeps its own times and room" {
  play(() => {
    school = open_school()
    pine = add_pine(school)
    _ = school.close(closing(4))
    expect school.slots(pine) == [in_a(1), in_a(8), in_b(11), in_a(15)]
    school.postpone(pine, 2)
    expect school.slots(pine) == [in_a(1), in_b(11), in_a(15), in_b(18)]
  })
}

test "a postponement and a new run skip a closed day, and no run starts on one" {
  play(() => {
    school = open_school()
    since = quiet_checkpoint()
    _ = school.close(closing(22))
    expect message_counts(school, since).all(it => it == (0, 0))
    expect school.slots(school.oak) == [march(1), march(8), march(15)]
    school.postpone(school.oak, 2)
    expect school.slots(school.oak) == [march(1), march(15), march(29)]
    expect school.slots(add_group(school.teacher, "Ash", 15)) == [march(15), march(29), noon(4, 5)]
    expect add_group(school.teacher, "Yew", 22) fails e
      and e.message == "Mon, Mar 22 is closed (Holiday)."
  })
}

test "a day can be closed after its sessions have started, until it's over" {
  play(() => {
    school = open_school()
    wait(10h)
    _ = school.close(closing(1, reason: "Snowstorm"))
    expect school.slots(school.oak) == [march(8), march(15), march(22)]
    for lesson in 1..=3 { expect school.list(school.oak, lesson) == ["Al", "Ann"] }
    school.ann.give_up(school.session(school.oak, 1))
    expect school.list(school.oak, 1) == ["Al"]
  })
}

test "from midnight in Quebec, the day before can't be closed or its session postponed" {
  play(() => {
    school = open_school()
    wait(19h + 50m)
    digest = school.teacher.send(Server.closures.preview(closing(1))).digest
    postponing = school.postponing(school.oak, 1)
    wait(10m)
    expect school.teacher.send(Server.closures.add(closing(1), digest)) fails e
      and e.message == "A closure has to begin today or later."
    expect school.teacher.send(postponing) fails e
      and e.message == "A session from an earlier day can't be postponed."
  })
}

test "a closure lasts up to 90 days, has a reason, and is entered by a teacher" {
  play(() => {
    school = open_school()
    longest = Closing { ..closing(8), last_day: noon(6, 5).date }
    digest = school.teacher.send(Server.closures.preview(longest)).digest
    mistakes: List<(Closing, Text)> = [
      (Closing { ..longest, last_day: noon(6, 6).date }, "A closure can last at most 90 days."),
      (closing(8, 7), "The last day can't be before the first."),
      (
        Closing { ..closing(8, 8), first_day: noon(2, 28).date },
        "A closure has to begin today or later.",
      ),
    ]

    for (days, reason) in mistakes {
      expect school.teacher.send(Server.closures.preview(days)) fails e and e.message == reason
      expect school.teacher.send(Server.closures.add(days, digest)) fails e and e.message == reason
    }

    call = Server.closures.add(longest, digest)
    for reason in ["", " ", "é".repeat(41)] {
      expect school.teacher.send(ExportCall {
        ..call,
        body: call.body.replace("Holiday", reason),
      }) fails e and e.kind is :invalid
    }

    expect school.ann.client.send(call) fails e and e.kind is :forbidden
    _ = school.teacher.send(
      Server.closures.add(Closing { ..longest, reason: "é".repeat(40) }, digest)
    )
    expect school.slots(school.oak) == [march(1), noon(6, 7), noon(6, 14)]
    expect school.slots(school.elm) == [march(3), noon(6, 9), noon(6, 16)]
    expect school.slots(school.fir) == [noon(6, 8), noon(6, 15), noon(6, 22)]
  })
}

test "a day that two closures cover has both reasons, and stays closed until both are removed" {
  play(() => {
    school = open_school()
    holiday = school.close(closing(24, 26))
    _ = school.close(closing(26, 29, "Repairs"))
    adding = Server.sessions.add(school.oak, 4, none, march(26), [])
    expect school.teacher.send(adding) fails e
      and e.message == "Fri, Mar 26 is closed (Holiday, Repairs)."
    school.teacher.send(Server.closures.remove(holiday))
    expect school.teacher.send(adding) fails e and e.message == "Fri, Mar 26 is closed (Repairs)."
  })
}

test "when a closure, a makeup that it would cancel and a postponement race, just one is made" {
  set_time_limit(120s)
  play(() => {
    school = open_school()
    elm = school.session(school.elm, 2)
    school.bo.give_up(elm)
    digest = school.teacher.send(Server.closures.preview(closing(10))).digest
    postponing = school.postponing(school.elm, 2)
    simulate(only: [], () => {
      replies = tasks.map_index(3, i => match i {
        0 => school.teacher.post_call(Server.closures.add(closing(10), digest))
        1 => school.teacher.post_call(postponing)
        else => school.ann.client.post_call(Server.seats.book_makeup(school.ann.id, Seen.of(elm)))
      })

      expect replies.count(reply => reply.status() == 200) == 1
      expect (school.session(school.elm, 2).slot, school.list(school.elm, 2))
        == if replies[2].status() == 200 {
          (march(10), ["Ann", "Bea"])
        } else {
          (march(17), ["Bea"])
        }
    })
  })
}

test "a press on an old preview changes nothing, and brings up the new one" with test_tabs {
  play(() => {
    school = open_school()
    tab = school.teacher.open_tab("/week?day=2027-03-08")
    tab.click("Close days")
    tab.type("First day", "2027-03-10")
    tab.type("Reason", " ")
    tab.click("Preview")
    expect tab.is_visible("Enter a reason of up to 40 characters.")
    tab.type("Reason", "Holiday")
    tab.type("Last day (optional)", "2027-03-09")
    tab.click("Preview")
    expect tab.is_visible("The last day can't be before the first.")
    tab.type("Last day (optional)", "")
    tab.click("Preview")
    expect tab.is_visible("Close Wed, Mar 10, 2027 (Holiday)?")
    expect tab.texts(css("dialog h3")) == ["2 sessions move", "No makeup is canceled"]
    expect tab.texts(css("dialog td:nth-child(3)")) == ["Wed, Mar 17, 2027", "Wed, Mar 24, 2027"]

    school.bo.give_up(school.session(school.elm, 2))
    school.ann.book(school.session(school.elm, 2))
    wait(5s)
    tab.click("Close these days")
    expect tab.is_visible(outdated) and tab.texts(css(".canceled li")) == ["Ann, lesson 2"]
    expect tab.count(css(".closed")) == 0
    tab.click("Close these days")
    expect tab.count(css("dialog")) == 0 and tab.texts(css(".tile .group-tag")) == ["Oak", "Fir"]
    expect tab.texts(css(".day:nth-child(3) .closed")) == ["Closed: Holiday"]

    tab.click("Close days")
    expect tab.value("Reason") == ""
  })
}

test "the week marks each closed day, even with no session, and a closure can be removed there"
    with test_tabs {
  play(() => {
    school = open_school()
    _ = (school.close(closing(10, 10, "Snowstorm")), school.close(closing(8, 13)))
    tab = school.teacher.open_tab("/week")
    expect tab.count(css(".closed")) == 0
    tab.click("Next week")
    holiday = "Closed: Holiday"
    expect tab.texts(css(".closed"))
      == [holiday, holiday, holiday, "Closed: Snowstorm", holiday, holiday, holiday]
    expect tab.texts(css(".day h2")).last() == "Sat, Mar 13"

    tab.click("Remove Holiday, Mon, Mar 8 to Sat, Mar 13, 2027")
    tab.click("Remove it")
    expect tab.texts(css(".closed")) == ["Closed: Snowstorm"]
    tab.close()

    wait(24h * 15)
    expect school.teacher.send(Server.overview.week(march(8).date)).closures.size == 1
    for day in [1, 15] {
      expect school.teacher.send(Server.overview.week(march(day).date)).closures.is_empty()
    }
  })
}

test "an employee with a group sees the present and coming closures, and one with none doesn't"
    with test_tabs {
  play(() => {
    school = open_school()
    _ = (school.close(closing(8)), school.close(closing(2, 4, "Repairs")))
    expect enrolled(school.teacher, "Mal", none).client.send(Server.timetable.mine()).closures == []

    wait(24h * 3 + 19h)  // until 23:00 on the 4th, which is already the 5th in UTC
    tab = school.bo.client.open_tab("/")
    expect tab.texts(css(".closures strong")) == ["Repairs", "Holiday"]
    expect tab.texts(css(".closures small"))
      == ["Tue, Mar 2 to Thu, Mar 4, 2027", "Mon, Mar 8, 2027"]
    expect tab.count(css(".closures button")) == 0
    wait(2h)
    tab.reload()
    expect tab.texts(css(".closures strong")) == ["Holiday"]
  })
}

fn preview_first_two_days(school: School) -> BrowserTab {
  tab = school.teacher.open_tab("/week")
  tab.click("Close days")
  tab.type("First day", "2027-03-01")
  tab.type("Last day (optional)", "2027-03-02")
  tab.type("Reason", "Snowstorm")
  tab.click("Preview")
  tab
}

test "a preview says, above its table, that a lesson has been taught and will be held again"
    with test_tabs {
  play(() => {
    school = open_school()
    wait(14h)
    tab = preview_first_two_days(school)
    expect tab.texts(css("dialog.preview :is(li, h3)"))
      == [oak_held_again, "3 sessions move", "No makeup is canceled"]
    tab.click("Close these days")
    expect school.slots(school.oak) == [march(8), march(15), march(22)]
  })
}

test "a preview from before a lesson started can't be confirmed after it has" with test_tabs {
  play(() => {
    school = open_school()
    wait(7h + 55m)
    tab = preview_first_two_days(school)
    expect not tab.screen().contains("held again")
    wait(10m)
    tab.click("Close these days")
    expect school.slots(school.oak) == [march(1), march(8), march(15)]
    expect tab.is_visible(outdated) and tab.is_visible(oak_held_again)
    expect tab.count(css(".closed")) == 0
    tab.click("Close these days")
    expect school.slots(school.oak) == [march(8), march(15), march(22)]
  })
}
