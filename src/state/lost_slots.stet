// The slots that a group would have had, but for a closure or a postponement. They still repeat
// when its lessons slide, or it would lose a weekday.
part of state

pub fn State.lose_slot(edit self, group_id: Str, slot: Slot) {
  @forget_lost_slots(group_id, slot)
  @lost_slots.insert((group_id, slot.date, slot.start), LostSlot { end: slot.end, room: slot.room })
}

pub fn State.lost_slots_of(self, group_id: Str) -> List<Slot> {
  rows = @lost_slots.all().under(group_id).to_list()
  rows.map((((_, date, start), lost)) => Slot { date, start, end: lost.end, room: lost.room })
}

// A group can't meet twice at once, so a newer slot takes the place of any that it overlaps.
fn State.forget_lost_slots(edit self, group_id: Str, newer: Slot) {
  for (key, lost) in @lost_slots.all().under((group_id, newer.date)).to_list() {
    if key.2 < newer.end and newer.start < lost.end { @lost_slots.remove(key) }
  }
}
