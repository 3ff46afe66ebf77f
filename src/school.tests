// The small program that most scenes start from. Each group has lessons 1 to 3 at noon, on these
// days of March. A scene starts early on the 1st.
//
//     Oak    1   8  15    Ann and Al
//     Elm    3  10  17    Bo and Bea
//     Fir    9  16  23    Cy
import calls { Seen, ExportCall }
import server/scenarios { TestClient }
import ../share/slots { Slot }
import ./account { joined, signed_in }
import ./closures { Closing }
import ./dates { in_a, in_b, march }
import ./groups
import ./notices
import ./people
import ./rosters
import ./seats
import ./sessions { SessionLabel }
import ./vacations { Days, Outcome }

pub data Employee { id: Text, client: TestClient }

pub data School {
  teacher: TestClient,
  oak: Text,
  elm: Text,
  fir: Text,
  ann: Employee,
  al: Employee,
  bo: Employee,
  bea: Employee,
  cy: Employee,
}

pub fn open_school() -> School {
  teacher = signed_in("admin")
  oak = add_group(teacher, "Oak", 1)
  elm = add_group(teacher, "Elm", 3)
  fir = add_group(teacher, "Fir", 9)
  (ann, al) = (enrolled(teacher, "Ann", oak), enrolled(teacher, "Al", oak))
  (bo, bea) = (enrolled(teacher, "Bo", elm), enrolled(teacher, "Bea", elm))
  cy = enrolled(teacher, "Cy", fir)
  School { teacher, oak, elm, fir, ann, al, bo, bea, cy }
}

pub fn add_group(teacher: TestClient, name: Str, first_day: Int) -> Text {
  id = teacher.send(Server.groups.add(name))
  teacher.send(Server.sessions.add(id, 1, 3, march(first_day), []))
  id
}

// Pine meets on Mondays at 12:00 in A, and on Thursdays at 9:00 in B.
pub fn add_pine(school: School) -> Text {
  pine = school.teacher.send(Server.groups.add("Pine"))
  for at, slot in [in_a(1), in_b(4), in_a(8), in_b(11)] {
    school.teacher.send(Server.sessions.add(pine, at + 1, none, slot, []))
  }

  pine
}

pub fn enrolled(teacher: TestClient, name: Str, group_id: Text?) -> Employee {
  client = joined(name)
  id = client.send(Server.account.me()).id
  teacher.send(Server.people.set_group(id, group_id))
  Employee { id, client }
}

// Invites someone who never accepts, and puts them in a group. Returns their id.
pub fn School.invite_to(self, group_id: Str, name: Str, email: Str) -> Text {
  @teacher.send(Server.people.invite(name, email, :employee))
  everyone = @teacher.send(Server.people.list())
  person = everyone.first_where(it => it.email == email) else panic("not listed")
  @teacher.send(Server.people.set_group(person.id, group_id))
  copy person.id
}

pub fn School.session(self, group_id: Str, lesson: Int) -> SessionLabel {
  schedule = @teacher.send(Server.sessions.of_group(group_id))
  schedule.first_where(session => session.lesson == lesson) else panic("no such session")
}

pub fn School.slots(self, group_id: Str) -> List<Slot> {
  @teacher.send(Server.sessions.of_group(group_id)).map(it => it.slot)
}

pub fn School.postpone(self, group_id: Str, lesson: Int) {
  @teacher.send(@postponing(group_id, lesson))
}

// The call that confirms a postponement as its preview is now.
pub fn School.postponing(self, group_id: Str, lesson: Int) -> ExportCall<()> {
  preview = @teacher.send(Server.sessions.preview_postponing(group_id, lesson))
  Server.sessions.postpone(Seen.of(@session(group_id, lesson)), preview.digest)
}

// Previews the closure and confirms it. Returns its id.
pub fn School.close(self, days: Closing) -> Text {
  digest = @teacher.send(Server.closures.preview(days)).digest
  @teacher.send(Server.closures.add(days, digest))
}

pub fn School.set_group(self, employee: Employee, group_id: Text?) {
  @teacher.send(Server.people.set_group(employee.id, group_id))
}

// The names on a session's list.
pub fn School.list(self, group_id: Str, lesson: Int) -> List<Text> {
  @teacher.send(Server.rosters.one(group_id, lesson)).attending.map(it => it.member.name)
}

pub fn School.free_chairs(self, group_id: Str, lesson: Int) -> Int {
  @teacher.send(Server.rosters.one(group_id, lesson)).free_chairs
}

// Ann takes Bo's seat in Elm's lesson 1, and then Bea gives up hers. Returns that session.
pub fn School.displace_bo(self) -> SessionLabel {
  session = @session(@elm, 1)
  @bo.give_up(session)
  @ann.book(session)
  @bea.give_up(session)
  session
}

pub fn Employee.give_up(self, session: SessionLabel) {
  @client.send(Server.seats.give_up(@id, Seen.of(session)))
}

pub fn Employee.take_back(self, session: SessionLabel) {
  @client.send(Server.seats.take_back(@id, Seen.of(session)))
}

pub fn Employee.book(self, session: SessionLabel) {
  @client.send(Server.seats.book_makeup(@id, Seen.of(session)))
}

// The host gives up their seat in this session, and the visitor takes it.
pub fn lend(host: Employee, visitor: Employee, session: SessionLabel) {
  host.give_up(session)
  visitor.book(session)
}

pub fn Employee.go_away(self, days: Days) -> Outcome {
  @client.send(Server.vacations.go_away(@id, days))
}

pub fn Employee.come_back(self, days: Days) -> Outcome {
  @client.send(Server.vacations.come_back(@id, days))
}

// Leaves out the first, which told them their group.
pub fn Employee.notices(self) -> List<Text> {
  @client.send(Server.notices.mine())[1..].map(notice => notice.text)
}
