// A press that follows one that was saved and never answered. school.tests has the schedule.
import calls { Edit, Seen }
import test_server
import test_tabs { BrowserTab, css }
import server/scenarios { wait }
import ./dates { in_march, march }
import ./groups
import ./main { play }
import ./overview
import ./people { Person }
import ./rosters
import ./school { School, open_school }
import ./screens { press_for, report }
import ./sessions
import ./closures

with scenarios, test_tabs

const not_sent = "Your earlier try was saved, so this one wasn't sent. Please check."

// The server gets the press, and the page never hears back.
fn unanswered(tab: BrowserTab, press: fn()) {
  tab.set_network(:lost_reply(test_server.every_time))
  press()
  wait(2m)
  expect tab.screen().contains("This may or may not have been saved.")
  tab.set_network(:ok)
}

// A form holds back one press after an unanswered one, and says so.
fn click_twice(tab: BrowserTab, button: Str) {
  tab.click(button)
  expect tab.screen().contains(not_sent) and report(tab) == []
  wait(1s)
  tab.click(button)
}

test "being away again, after an unanswered vacation that was taken back, gives up the seats" {
  play(() => {
    school = open_school()
    tab = school.ann.client.open_tab("/")
    unanswered(tab, () => press_for(tab, "I'm away", "2027-03-08", "2027-03-15"))
    click_twice(tab, "I can come after all")
    for lesson in [2, 3] { expect school.list(school.oak, lesson) == ["Al", "Ann"] }

    wait(1h)
    tab.click("I'm away")
    for lesson in [2, 3] { expect school.list(school.oak, lesson) == ["Al"] }
    expect report(tab)[0] == "2 lessons changed"
  })
}

test "giving up a seat again, after an unanswered press that was taken back, gives it up" {
  play(() => {
    school = open_school()
    tab = school.ann.client.open_tab("/people/{school.ann.id}/lessons/2")
    unanswered(tab, () => tab.click("Give up my seat"))
    tab.click("Take my seat back")
    expect school.list(school.oak, 2) == ["Al", "Ann"]

    wait(1h)
    tab.click("Give up my seat")
    expect school.list(school.oak, 2) == ["Al"]
  })
}

test "coming back again, after an unanswered press, doesn't report a seat that has since gone" {
  play(() => {
    school = open_school()
    _ = school.ann.go_away(in_march(8, 15))
    tab = school.ann.client.open_tab("/")
    unanswered(tab, () => press_for(tab, "I can come after all", "2027-03-08", "2027-03-15"))
    _ = school.ann.go_away(in_march(8, 15))
    school.bo.book(school.session(school.oak, 2))
    wait(1m)

    click_twice(tab, "I can come after all")
    expect report(tab) == [
      "1 lesson changed",
      "Back in lesson 3: Mon, Mar 15, 12:00–13:00 Oak",
      "Couldn't be put back",
      "Lesson 2: Mon, Mar 8, 12:00–13:00 Oak A colleague has taken this seat, so it can't be taken back.",
    ]
    expect school.list(school.oak, 2) == ["Al", "Bo"]
    expect school.list(school.oak, 3) == ["Al", "Ann"]
  })
}

// Every button whose work can be undone, so that the same press can be wanted twice.
type Button =
  | give_up
  | cancel_makeup
  | take_back
  | book
  | go_away
  | come_back
  | mark_absent
  | mark_present
  | set_group
  | disable
  | enable
  | set_role
  | invite
  | add_group
  | rename_group
  | add_sessions
  | edit_session
  | postpone
  | cancel
  | cancel_from
  | close

// Returns a teacher's tab that's ready for the press.
fn Button.prepare(self, school: School) -> BrowserTab {
  if self is :book | :cancel_makeup { school.bo.give_up(school.session(school.elm, 1)) }
  if self is :mark_absent | :mark_present { wait(9h, jumps: 1) }
  if self is :cancel_makeup | :take_back | :come_back | :mark_present | :enable { @undo(school) }
  tab = school.teacher.open_tab(match self {
    :give_up | :cancel_makeup | :take_back | :book => "/people/{school.ann.id}/lessons/1"
    :go_away | :come_back => "/people/{school.ann.id}"
    :mark_absent | :mark_present => "/groups/{school.oak}/lessons/1"
    :set_group | :disable | :enable | :set_role | :invite => "/people"
    :add_group => "/groups"
    :rename_group | :add_sessions => "/groups/{school.oak}"
    :edit_session | :postpone | :cancel | :cancel_from => "/groups/{school.oak}/lessons/3"
    :close => "/week"
  })

  match self {
    :go_away | :come_back => tab.type("First day", "2027-03-01")
    :invite => {
      tab.click("Invite someone")
      tab.type("Their name", "Di")
      tab.type("Their email", "di@example.com")
    }
    :add_group => tab.type("New group's name", "Ash")
    :rename_group => tab.click("Rename")
    :add_sessions => tab.click("Add sessions")
    :edit_session => click_each(tab, ["Change", "Edit time or room"])
    :postpone => click_each(tab, ["Change", "Postpone this session"])
    :close => {
      tab.click("Close days")
      tab.type("First day", "2027-03-30")
      tab.type("Reason", "Holiday")
      tab.click("Preview")
    }
    else => {}
  }

  tab
}

fn click_each(tab: BrowserTab, labels: [Str]) {
  for label in labels { tab.click(label) }
}

fn Button.press(self, tab: BrowserTab) {
  match self {
    :give_up => tab.click("Give up my seat")
    :cancel_makeup => click_each(tab, ["Cancel this makeup", "Cancel it"])
    :take_back => tab.click("Take my seat back")
    :book => tab.click("Take a chair with Elm")
    :go_away => tab.click("I'm away")
    :come_back => tab.click("I can come after all")
    :mark_absent => tab.click("Mark Ann absent")
    :mark_present => tab.click("Mark Ann present")
    :set_group => {
      tab.click("Ann's group")
      tab.click(css("[role=option]", text: "No group"))
      tab.click("Change group")
    }
    :disable => click_each(tab, ["Manage ann@example.com", "Disable account", "Disable"])
    :enable => click_each(tab, ["Manage ann@example.com", "Enable account"])
    :set_role => click_each(tab, ["Manage ann@example.com", "Make teacher"])
    :invite => tab.click("Invite")
    :add_group => tab.click("Add group")
    :rename_group => {
      tab.type("Name", "Ash")
      tab.click("Save")
    }
    :edit_session => {
      tab.type("Date", "2027-03-22")
      tab.click("Save")
    }
    :add_sessions => tab.click("Add to the schedule")
    :postpone => tab.click("Postpone")
    :cancel => click_each(tab, ["Change", "Cancel session", "Yes, cancel"])
    :cancel_from => click_each(tab, ["Change", "Cancel this and later sessions", "Yes, cancel"])
    :close => tab.click("Close these days")
  }
}

fn Button.is_done(self, school: School) -> Bool {
  match self {
    :give_up | :go_away | :mark_absent | :set_group | :disable =>
      school.list(school.oak, 1) == ["Al"]
    :take_back | :come_back | :mark_present => school.list(school.oak, 1) == ["Al", "Ann"]
    :cancel_makeup => school.list(school.elm, 1) == ["Bea"]
    :book => school.list(school.elm, 1) == ["Ann", "Bea"]
    :enable => person(school, "Ann")?.is_disabled == false
    :set_role => person(school, "Ann")?.role is some(:teacher)
    :invite => person(school, "Di") is not none
    :add_group | :rename_group => ash_id(school) is not none
    :add_sessions => school.slots(school.oak).size == 4
    :edit_session | :postpone => school.session(school.oak, 3).slot == march(22)
    :cancel | :cancel_from => school.slots(school.oak).size == 2
    :close => closure_ids(school).size == 1
  }
}

// From another device.
fn Button.undo(self, school: School) {
  (teacher, ann, oak) = (school.teacher, school.ann, school.oak)
  first = Seen.of(school.session(oak, 1))
  match self {
    :give_up | :book | :go_away => ann.take_back(first.value)
    :cancel_makeup => ann.book(school.session(school.elm, 1))
    :take_back | :come_back => ann.give_up(first.value)
    :mark_absent => teacher.send(Server.rosters.mark_present(ann.id, first))
    :mark_present => teacher.send(Server.rosters.mark_absent(ann.id, first))
    :set_group | :disable => {
      teacher.send(Server.people.set_disabled(ann.id, false))
      teacher.send(Server.people.set_group(ann.id, oak))
    }
    :enable => teacher.send(Server.people.set_disabled(ann.id, true))
    :set_role => teacher.send(Server.people.set_role(ann.id, :employee))
    :invite => teacher.send(Server.people.withdraw(person(school, "Di")?.id else panic("no Di")))
    :add_group => teacher.send(Server.groups.delete(ash_id(school) else panic("no Ash")))
    :rename_group => _ = teacher.send(Server.groups.rename(oak, Edit.of("Ash", "Oak")))
    :add_sessions => teacher.send(Server.sessions.cancel(Seen.of(school.session(oak, 4))))
    :edit_session | :postpone =>
      _ = teacher.send(Server.sessions.change(oak, 3, Edit.of(march(22), march(15))))
    :cancel | :cancel_from => teacher.send(Server.sessions.add(oak, 3, none, march(15), []))
    :close => teacher.send(Server.closures.remove(closure_ids(school)[0]))
  }
}

fn person(school: School, name: Str) -> Person? {
  school.teacher.send(Server.people.list()).first_where(it => it.name == name)
}

fn ash_id(school: School) -> Text? {
  school.teacher.send(Server.groups.list()).first_where(it => it.label.name == "Ash")?.label.id
}

fn closure_ids(school: School) -> List<Text> {
  school.teacher.send(Server.overview.week(march(30).date)).closures.map(it => it.id)
}

test "whatever became of an earlier press, each button does its work or says that it didn't" {
  set_time_limit(5m)
  play(() => {
    (school, button) = (open_school(), each(Button.all))
    tab = button.prepare(school)
    unanswered(tab, () => button.press(tab))
    expect button.is_done(school)
    button.undo(school)
    wait(5s)

    // It may be stopped once for the earlier press, and once for what has changed since.
    for _ in 0..3 {
      button.press(tab)
      if button.is_done(school) { return }
      said = tab.screen()
      expect said.contains("so this one wasn't sent") or said.contains("That wasn't saved")
      wait(1s)
    }

    panic("the button no longer works")
  })
}

test "pressing again, to be sure of an unanswered press, doesn't do it twice" {
  set_time_limit(2m)
  play(() => {
    (school, button) = (open_school(), each(Button.add_sessions, :postpone, :close))
    tab = button.prepare(school)
    unanswered(tab, () => button.press(tab))
    button.press(tab)
    expect button.is_done(school)
  })
}
