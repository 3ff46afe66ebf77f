// A slow, plain reading of NOTES.md, which histories.tests compares with the server. It shares no
// code with the server. People and groups are numbers, and a time is minutes on Quebec's clock
// since March 1 began.

pub const minutes_per_day = 24 * 60
pub const minutes_per_week = 7 * minutes_per_day

// The first two people are teachers, who take lessons too.
pub const teacher_count = 2

pub data Span { starts: Int, ends: Int }

pub type Deed =
  | give_up
  | take_back
  | book
  | go_away
  | come_back
  | mark_absent
  | mark_present
  | join
  | leave
  | add
  | move
  | postpone
  | close
  | reopen
  | cancel
  | cancel_from
  | wait

// Each deed uses just the fields that it needs. A wait lasts until `span` starts. A closure or a
// vacation has the days from `span`'s start to its end, and reopening removes the closures that
// have its first day.
pub data Step { deed: Deed, caller: Int, person: Int, group: Int, lesson: Int, span: Span }

pub type Refusal =
  | not_a_teacher
  | not_their_lessons
  | no_group
  | no_session
  | already_scheduled
  | started
  | not_started
  | earlier_day
  | backward_days
  | closed
  | later_lesson_started
  | no_own_seat
  | seat_taken
  | not_a_makeup
  | own_seat_not_taken
  | no_chair
  | booked_elsewhere
  | in_callers_seat
  | out_of_order
  | group_out_of_order

pub data Chair {
  group: Int,
  lesson: Int,
  holder: Int,
  occupant: Int?,
  has_holder_left: Bool,
  is_makeup: Bool = false,    // Its occupant was in another group when they took it.
  is_outdated: Bool = false,  // Its occupant has changed group since its session started.
}

// A person, and the group and lesson of a session that they'd like a chair in.
pub type Interest = (Int, Int, Int)

pub data Model {
  now: Int,
  groups: Map<Int, Int> = Map(),            // by person
  sessions: Map<(Int, Int), Span> = Map(),  // by group and lesson
  chairs: List<Chair> = [],                 // The one that was freed last is at the end.
  closures: List<(Int, Int)> = [],          // Each has its first and last day.
  lost_slots: List<(Int, Span)> = [],       // Each has its group.
  mailed_at: Map<Interest, Int> = Map(),
  owed: Set<Interest> = Set(),  // A chair has come free, and they haven't heard yet.
}

// Fails with the reason, if the step is to be refused.
pub fn Model.after(self, step: Step) -> Model {
  if step.caller >= teacher_count {
    if step.deed is not :give_up | :take_back | :book | :go_away | :come_back | :wait {
      fail Refusal.not_a_teacher
    }

    if step.deed is not :wait and step.caller != step.person { fail Refusal.not_their_lessons }
  }

  if step.deed is :give_up | :take_back | :book and not @groups.has(step.person) {
    fail Refusal.no_group
  }

  needs_session =
    step.deed is not :go_away | :come_back | :join | :leave | :add | :close | :reopen | :wait
  if needs_session and not @sessions.has((step.group, step.lesson)) { fail Refusal.no_session }

  var next = copy self
  match step.deed {
    :give_up => next.give_up(step)
    :take_back => next.take_back(step)
    :book => next.book(step)
    :go_away => next.go_away(step)
    :come_back => next.come_back(step)
    :mark_absent => next.mark_absent(step)
    :mark_present => next.mark_present(step)
    :join => next.set_group(step.person, step.group)
    :leave => next.set_group(step.person, none)
    :add => next.add(step)
    :move => next.move(step)
    :postpone => next.postpone(step)
    :close => next.close(day_of(step.span), step.span.ends / minutes_per_day)
    :reopen => next.closures.retain(((first, last)) => not (first <= day_of(step.span) <= last))
    :cancel => next.cancel(step.group, step.lesson, step.lesson)
    :cancel_from if @has_started(step.group, step.lesson) => fail Refusal.started
    :cancel_from => next.cancel(step.group, step.lesson, 999)
    :wait => next.now = step.span.starts
  }

  next.send_word(self, step)
  next
}

// A step that's refused changes nothing.
pub fn Model.after_trying(self, step: Step) -> Model {
  @after(step) catch _ { copy self }
}

pub fn Model.refusal(self, step: Step) -> Refusal? {
  _ = @after(step) catch reason { return reason }
  none
}

// Whether the person's group, one of its sessions, or where and when they sit has changed.
pub fn Model.has_news_for(self, earlier: Model, person: Int) -> Bool {
  group = @groups.get(person)
  group != earlier.groups.get(person)
    or @schedule_of(group) != earlier.schedule_of(group)
    or @places_of(person) != earlier.places_of(person)
}

fn Model.schedule_of(self, group: Int?) -> Set<(Int, Span)> {
  Set.of(@sessions.keys().filter(key => key.0 == group).map(key => (key.1, @span(key.0, key.1))))
}

pub fn Model.places_of(self, person: Int) -> Set<(Int, Int, Span)> {
  chairs = @chairs.filter(it => it.occupant == person)
  Set.of(chairs.map(it => (it.group, it.lesson, @span(it.group, it.lesson))))
}

// Whoever needs a chair that has come free in a full session is owed word of it, unless they freed
// it or have just left it. They get that as soon as an hour has passed since the last, if they
// could still use it, and haven't taken a chair there meanwhile.
fn Model.send_word(edit self, earlier: Model, step: Step) {
  for (group, lesson) in earlier.sessions.keys() {
    if earlier.chairs_in(group, lesson).any(it => it.occupant is none) { continue }
    for person in @groups.keys() {
      interest = (person, group, lesson)
      was_there = earlier.chair_of(person, lesson)?.group == group
      if person != step.caller and not was_there and @could_use(interest) {
        _ = @owed.add(interest)
      }
    }
  }

  for interest in @owed.keys() {
    is_there = @chair_of(interest.0, interest.2)?.group == interest.1
    if @now < @quiet_until(interest) and not is_there { continue }
    _ = @owed.swap_remove(interest)
    if @could_use(interest) { @mailed_at[interest] = @now }
  }
}

pub fn Model.quiet_until(self, interest: Interest) -> Int {
  latest = @mailed_at.get(interest) else return @now
  latest + 60
}

pub fn Model.could_use(self, interest: Interest) -> Bool {
  (person, group, lesson) = interest
  span = @sessions.get((group, lesson)) else return false
  if @chair_of(person, lesson) is not none { return false }
  step = Step { deed: :book, caller: person, person, group, lesson, span }
  var trial = copy self
  trial.book(step) catch _ {
    trial.take_back(step) catch _ { return false }
  }

  true
}

// Who has been mailed about which session since `earlier`.
pub fn Model.mailed_since(self, earlier: Model) -> List<Interest> {
  @mailed_at.keys().filter(it => @mailed_at.get(it) != earlier.mailed_at.get(it))
}

pub fn Model.chairs_in(self, group: Int, lesson: Int) -> List<Chair> {
  @chairs.filter(it => it.group == group and it.lesson == lesson)
}

pub fn Model.chair_of(self, person: Int, lesson: Int) -> Chair? {
  @chairs.first_where(it => it.lesson == lesson and it.occupant == person)
}

fn Model.span(self, group: Int, lesson: Int) -> Span {
  @sessions.get((group, lesson)) else panic("no such session")
}

pub fn Model.has_started(self, group: Int, lesson: Int) -> Bool {
  @span(group, lesson).starts <= @now
}

// The minutes from the end of each of these lessons to the start of each later one.
fn gaps(lessons: [(Int, Span)]) -> List<Int> {
  lessons.flat_map(((lesson, span)) => {
    lessons.filter(other => other.0 > lesson).map(other => other.1.starts - span.ends)
  })
}

fn Model.lessons_of(self, person: Int) -> List<(Int, Span)> {
  @chairs.filter(it => it.occupant == person).map(it => (it.lesson, @span(it.group, it.lesson)))
}

// The shortest break that the person would have with this session in their timetable. It's negative
// if their lessons would overlap or be out of order.
pub fn Model.shortest_break(self, person: Int, group: Int, lesson: Int) -> Int? {
  var lessons = @lessons_of(person).filter(it => it.0 != lesson)
  lessons.push((lesson, @span(group, lesson)))
  gaps(lessons).min()
}

fn Model.would_fit(self, person: Int, group: Int, lesson: Int) -> Bool {
  not (@shortest_break(person, group, lesson) is some(minutes) and minutes < 0)
}

// The lessons that the person could no longer have once they had booked as `step` says.
pub fn Model.shut_out_by(self, step: Step) -> List<Int> {
  booked = @after_trying(step)
  lessons = @sessions.keys().filter(key => key.0 == @groups.get(step.person)).map(key => key.1)
  lessons.sorted().filter(lesson => {
    lesson != step.lesson
      and @chair_of(step.person, lesson) is none
      and @has_fitting_session(step.person, lesson)
      and not booked.has_fitting_session(step.person, lesson)
  })
}

fn Model.has_fitting_session(self, person: Int, lesson: Int) -> Bool {
  groups = @sessions.keys().filter(key => key.1 == lesson).map(key => key.0)
  groups.any(group => not @has_started(group, lesson) and @would_fit(person, group, lesson))
}

fn Model.check_order(self, group: Int) {
  lessons = @sessions.keys().filter(key => key.0 == group).map(key => (key.1, @span(group, key.1)))
  if gaps(lessons).any(minutes => minutes < 0) { fail Refusal.group_out_of_order }
  for person in @chairs.filter(it => it.group == group).filter_map(it => it.occupant) {
    if gaps(@lessons_of(person)).any(minutes => minutes < 0) { fail Refusal.out_of_order }
  }
}

fn Model.stand_up(edit self, person: Int, lesson: Int) {
  chair = @chair_of(person, lesson) else return
  @chairs.retain(it => it != chair)
  if not chair.has_holder_left {
    @chairs.push(Chair { ..chair, occupant: none, is_makeup: false, is_outdated: false })
  }
}

fn Model.sit_down(edit self, person: Int, chair: Chair, is_makeup: Bool = false) {
  at = @chairs.find(chair) else panic("no such chair")
  @chairs[at].occupant = person
  @chairs[at].is_makeup = is_makeup
}

fn Model.unseat(edit self, step: Step) {
  if step.caller != step.person and @chair_of(step.person, step.lesson)?.holder == step.caller {
    fail Refusal.in_callers_seat
  }

  @stand_up(step.person, step.lesson)
}

fn Model.own_chair(self, step: Step) -> Chair {
  @chairs_in(step.group, step.lesson).first_where(it => it.holder == step.person)
    else fail Refusal.no_own_seat
}

fn Model.check_timing(self, step: Step) {
  Step { person, group, lesson, .. } = step
  booked_group = @chair_of(person, lesson)?.group else group
  if @has_started(group, lesson) or @has_started(booked_group, lesson) { fail Refusal.started }
  if not @would_fit(person, group, lesson) { fail Refusal.out_of_order }
}

fn Model.give_up(edit self, step: Step) {
  chair = @chair_of(step.person, step.lesson) else {
    if @groups.get(step.person) != step.group { fail Refusal.no_own_seat }
    return
  }

  if chair.group != step.group { fail Refusal.booked_elsewhere }
  if @has_started(step.group, step.lesson) { fail Refusal.started }
  @unseat(step)
}

fn Model.take_back(edit self, step: Step) {
  chair = @own_chair(step)
  if chair.occupant == step.person { return }
  if chair.occupant is not none { fail Refusal.seat_taken }
  @check_timing(step)
  @unseat(step)
  @sit_down(step.person, chair)
}

fn Model.book(edit self, step: Step) {
  Step { person, group, lesson, .. } = step
  if @chair_of(person, lesson) is some(had) and had.group == group and had.holder != person {
    return
  }

  regular = @groups.get(person) else fail Refusal.no_group
  if not @sessions.has((regular, lesson)) { fail Refusal.not_a_makeup }
  if regular == group {
    occupant = @own_chair(step).occupant
    if occupant is none or occupant == person { fail Refusal.own_seat_not_taken }
  }

  @check_timing(step)

  free = @chairs_in(group, lesson).filter(it => it.occupant is none)
  first_freed = free.first() else fail Refusal.no_chair
  chair = free.first_where(it => @chair_of(it.holder, lesson) is not none) else first_freed
  @unseat(step)
  @sit_down(person, chair, is_makeup: regular != group)
}

// The group and lesson of each session on the step's days that has yet to start.
pub fn Model.sessions_during(self, step: Step) -> List<(Int, Int)> {
  (first_day, last_day) = (day_of(step.span), step.span.ends / minutes_per_day)
  if last_day < first_day { fail Refusal.backward_days }
  @sessions.keys().sorted().filter(((group, lesson)) => {
    not @has_started(group, lesson) and first_day <= day_of(@span(group, lesson)) <= last_day
  })
}

fn Model.go_away(edit self, step: Step) {
  for (group, lesson) in @sessions_during(step) {
    if @chair_of(step.person, lesson)?.group == group { @unseat(Step { ..step, lesson }) }
  }
}

// Tries every set of lessons, and keeps the largest that can all be put back together.
fn Model.come_back(edit self, step: Step) {
  var sets: List<List<Step>> = [[]]
  for (group, lesson) in @sessions_during(step) {
    had = @chair_of(step.person, lesson)
    if group != @groups.get(step.person) or had?.group == group { continue }
    if had is some(makeup) and @has_started(makeup.group, lesson) { continue }
    sets.append(sets.map(it => it + [Step { ..step, group, lesson }]))
  }

  for lessons in sets.sorted_by(it => -it.size) {
    self = @after_rejoining(lessons) catch _ { continue }
    return
  }
}

fn Model.after_rejoining(self, lessons: [Step]) -> Model {
  var next = copy self
  for step in lessons { next.unseat(step) }
  for step in lessons {
    if next.own_chair(step).occupant is none { next.take_back(step) } else { next.book(step) }
  }

  next
}

fn Model.mark_absent(edit self, step: Step) {
  if not @has_started(step.group, step.lesson) { fail Refusal.not_started }
  if @chair_of(step.person, step.lesson)?.group == step.group { @unseat(step) }
}

fn Model.mark_present(edit self, step: Step) {
  Step { person, group, lesson, .. } = step
  chair = @own_chair(step)
  if @chair_of(person, lesson) is some(had) and had.group == group and not had.is_makeup { return }
  if chair.occupant is not none { fail Refusal.seat_taken }
  if not @has_started(group, lesson) { fail Refusal.not_started }
  if @chair_of(person, lesson) is not none { fail Refusal.booked_elsewhere }
  if not @would_fit(person, group, lesson) { fail Refusal.out_of_order }
  @sit_down(person, chair)
}

fn Model.set_group(edit self, person: Int, group: Int?) {
  if @groups.get(person) == group { return }
  coming = @sessions.keys().filter(key => not @has_started(key.0, key.1)).sorted()
  for (host, lesson) in coming {
    if @chair_of(person, lesson)?.group == host { @stand_up(person, lesson) }
  }

  for edit chair in @chairs {
    if chair.occupant == person { chair.is_outdated = true }
    if chair.holder == person and coming.has((chair.group, chair.lesson)) {
      chair.has_holder_left = true
    }
  }

  @chairs.retain(it => not it.has_holder_left or it.occupant is not none)
  _ = @groups.swap_remove(person)
  joined = group else return
  @groups[person] = joined
  for (host, lesson) in coming {
    if host == joined { @give_chair(person, joined, lesson) }
  }
}

fn Model.give_chair(edit self, holder: Int, group: Int, lesson: Int) {
  if @chairs.find_where(it => (it.group, it.lesson, it.holder) == (group, lesson, holder))
      is some(at) {
    @chairs[at].has_holder_left = false
    return
  }

  // Only a lesson that has started can keep them out. `check_order` sees to the rest.
  var lessons = @lessons_of(holder).filter(it => it.1.starts <= @now)
  lessons.push((lesson, @span(group, lesson)))
  can_come = @chair_of(holder, lesson) is none and gaps(lessons).all(minutes => minutes >= 0)
  occupant: Int? = if can_come { holder } else { none }
  @chairs.push(Chair { group, lesson, holder, occupant, has_holder_left: false })
}

fn Model.add(edit self, step: Step) {
  Step { group, lesson, span, .. } = step
  if @sessions.has((group, lesson)) { fail Refusal.already_scheduled }
  if span.starts <= @now { fail Refusal.started }
  if @is_closed(span) { fail Refusal.closed }
  @schedule(group, lesson, span)
  for person in @groups.keys().sorted() {
    if @groups.get(person) == group { @give_chair(person, group, lesson) }
  }

  @check_order(group)
}

fn Model.move(edit self, step: Step) {
  if @has_started(step.group, step.lesson) or step.span.starts <= @now { fail Refusal.started }
  if @is_closed(step.span) { fail Refusal.closed }
  @schedule(step.group, step.lesson, step.span)
  @check_order(step.group)
}

fn Model.postpone(edit self, step: Step) { @lose_slots([(step.group, step.lesson)]) }

fn Model.close(edit self, first_day: Int, last_day: Int) {
  if first_day < @now / minutes_per_day { fail Refusal.earlier_day }
  @closures.push((first_day, last_day))
  @lose_slots(@sessions.keys().filter(key => @is_closed(@span(key.0, key.1))).sorted())
}

fn Model.is_closed(self, span: Span) -> Bool {
  @closures.any(((first, last)) => first <= day_of(span) <= last)
}

// `lost` has the group and lesson of each session whose slot is lost.
fn Model.lose_slots(edit self, lost: [(Int, Int)]) {
  were_free = @chairs.filter(it => it.occupant is none)
  started = lost.filter(key => @has_started(key.0, key.1))
  for (group, lesson) in started { @check_can_move_again(group, lesson) }
  for group in Set.of(lost.map(key => key.0)) {
    @slide(group, lost.filter(key => key.0 == group).map(key => @span(group, key.1)))
  }

  var newcomers = List<Interest>()
  for (group, lesson) in started { newcomers.append(@catch_up(group, lesson)) }

  // Rule 9 has a newcomer start out in their seat, if they lose their makeup of that lesson.
  for (person, group, lesson) in newcomers {
    @judge_makeups(person, only: lesson)
    @give_chair(person, group, lesson)
  }

  for person in @groups.keys() { @judge_makeups(person) }

  // Of the chairs that this frees at one instant, the oldest account's is lent first.
  @chairs.sort_by(it => if it.occupant is none and not were_free.has(it) { it.holder } else { -1 })
}

fn Model.check_can_move_again(self, group: Int, lesson: Int) {
  if day_of(@span(group, lesson)) < @now / minutes_per_day { fail Refusal.earlier_day }
  listed = @chairs_in(group, lesson).filter_map(it => it.occupant)
  for (host, later) in @sessions.keys() {
    if later <= lesson or not @has_started(host, later) { continue }
    if host == group or listed.any(person => @chair_of(person, later)?.group == host) {
      fail Refusal.later_lesson_started
    }
  }
}

// Returns the members who still need a chair.
fn Model.catch_up(edit self, group: Int, lesson: Int) -> List<Interest> {
  members = @groups.keys().filter(it => @groups.get(it) == group).sorted()
  holders = @chairs_in(group, lesson).map(it => it.holder)
  for edit chair in @chairs {
    if (chair.group, chair.lesson) != (group, lesson) { continue }
    chair.has_holder_left = not members.has(chair.holder)
  }

  for person in @chairs_in(group, lesson).filter_map(it => it.occupant).sorted() {
    chair = @chair_of(person, lesson) else panic("they're on the list")
    stays = if members.has(person) {
      holders.has(person)
    } else {
      chair.is_makeup and not chair.is_outdated
    }

    if stays {
      at = @chairs.find(chair) else panic("no such chair")
      @chairs[at] = Chair { ..chair, is_makeup: not members.has(person), is_outdated: false }
    } else {
      @stand_up(person, lesson)
    }
  }

  @chairs.retain(it => not it.has_holder_left or it.occupant is not none)
  members.filter(it => not holders.has(it)).map(person => (person, group, lesson))
}

fn Model.judge_makeups(edit self, person: Int, only: Int? = none) {
  group = @groups.get(person)
  theirs = @chairs.filter(it => it.occupant == person).sorted_by(it => it.lesson)
  safe = theirs.filter(it => it.group == group or @has_started(it.group, it.lesson))
  var kept = safe.map(it => (it.lesson, @span(it.group, it.lesson)))
  for makeup in theirs.filter(it => not safe.has(it) and (only is none or only == it.lesson)) {
    kept.push((makeup.lesson, @span(makeup.group, makeup.lesson)))
    if gaps(kept).any(minutes => minutes < 0) {
      _ = kept.pop()
      @stand_up(person, makeup.lesson)
    }
  }
}

// Each person and lesson that had a makeup in `earlier`, and is no longer on that list.
pub fn Model.makeups_lost_since(self, earlier: Model) -> List<(Int, Int)> {
  var lost = List<(Int, Int)>()
  for chair in earlier.chairs.filter(it => it.is_makeup) {
    person = chair.occupant else panic("a makeup is someone's")
    if @chair_of(person, chair.lesson)?.group != chair.group { lost.push((person, chair.lesson)) }
  }

  lost.sorted()
}

fn day_of(span: Span) -> Int { span.starts / minutes_per_day }

fn Model.slide(edit self, group: Int, lost: [Span]) {
  lessons = @sessions.keys().filter(key => key.0 == group).map(key => key.1).sorted()
  had = lessons.map(lesson => @span(group, lesson))
  last_day = had.map(day_of).max() else return
  all_slots = had + @lost_slots.filter(it => it.0 == group).map(it => it.1)
  week = all_slots.filter(it => last_day - 7 < day_of(it) <= last_day).sorted_by(it => it.starts)
  var slots = had.filter(it => not lost.has(it)), skipped = List<Span>(), delay = 0
  while slots.size < lessons.size {
    delay += minutes_per_week
    for span in week {
      repeat = Span { starts: span.starts + delay, ends: span.ends + delay }
      if slots.size == lessons.size { break }
      if @is_closed(repeat) { skipped.push(repeat) } else { slots.push(repeat) }
    }
  }

  for span in lost + skipped {
    @replace_lost_slots(group, span)
    @lost_slots.push((group, span))
  }

  for at, lesson in lessons { @schedule(group, lesson, slots[at]) }
}

fn Model.schedule(edit self, group: Int, lesson: Int, span: Span) {
  @replace_lost_slots(group, span)
  @sessions[(group, lesson)] = span
}

// A group can't meet twice at once, so a newer slot takes the place of any that it overlaps.
fn Model.replace_lost_slots(edit self, group: Int, span: Span) {
  @lost_slots.retain(
    ((own, it)) => own != group or it.ends <= span.starts or span.ends <= it.starts
  )
}

fn Model.cancel(edit self, group: Int, first_lesson: Int, last_lesson: Int) {
  @sessions.retain((key, _) => key.0 != group or not (first_lesson <= key.1 <= last_lesson))
  @chairs.retain(it => it.group != group or not (first_lesson <= it.lesson <= last_lesson))
}
