// A press that follows one that was saved and never answered. school.tests has the schedule.
import test_server
import test_tabs { BrowserTab }
import server/scenarios { wait }
import ./main { play }
import ./school { open_school }
import ./vacations { away, in_march, press_for, report }

with scenarios, test_tabs

const not_sent = "Your earlier try was saved, so this one wasn't sent. Please check."

// The server gets the press, and the page never hears back.
fn unanswered(tab: BrowserTab, press: fn()) {
  tab.set_network(:lost_reply(test_server.every_time))
  press()
  wait(2m)
  expect tab.screen().contains("This may or may not have been saved.")
  tab.set_network(:ok)
}

// The page holds back one press after an unanswered one, and says so.
fn click_twice(tab: BrowserTab, button: Str) {
  tab.click(button)
  expect tab.screen().contains(not_sent) and report(tab) == []
  wait(1s)
  tab.click(button)
}

test "being away again, after an unanswered vacation that was taken back, gives up the seats" {
  play(() => {
    school = open_school()
    tab = school.ann.client.open_tab("/")
    unanswered(tab, () => press_for(tab, "I'm away", "2027-03-08", "2027-03-15"))
    click_twice(tab, "I can come after all")
    for lesson in [2, 3] { expect school.list(school.oak, lesson) == ["Al", "Ann"] }

    wait(1h)
    tab.click("I'm away")
    for lesson in [2, 3] { expect school.list(school.oak, lesson) == ["Al"] }
    expect report(tab)[0] == "2 lessons changed"
  })
}

test "giving up a seat again, after an unanswered press that was taken back, gives it up" {
  play(() => {
    school = open_school()
    tab = school.ann.client.open_tab("/people/{school.ann.id}/lessons/2")
    unanswered(tab, () => tab.click("Give up my seat"))
    tab.click("Take my seat back")
    expect school.list(school.oak, 2) == ["Al", "Ann"]

    wait(1h)
    click_twice(tab, "Give up my seat")
    expect school.list(school.oak, 2) == ["Al"]
  })
}

test "coming back again, after an unanswered press, doesn't report a seat that has since gone" {
  play(() => {
    school = open_school()
    _ = away(school.ann, in_march(8, 15))
    tab = school.ann.client.open_tab("/")
    unanswered(tab, () => press_for(tab, "I can come after all", "2027-03-08", "2027-03-15"))
    _ = away(school.ann, in_march(8, 15))
    school.bo.book(school.session(school.oak, 2))
    wait(1m)

    click_twice(tab, "I can come after all")
    expect report(tab) == [
      "1 lesson changed",
      "Back in lesson 3: Mon, Mar 15, 12:00–13:00 Oak",
      "Couldn't be put back",
      "Lesson 2: Mon, Mar 8, 12:00–13:00 Oak A colleague has taken this seat, so it can't be taken back.",
    ]
    expect school.list(school.oak, 2) == ["Al", "Bo"]
    expect school.list(school.oak, 3) == ["Al", "Ann"]
  })
}
