// Random histories, in which employees and teachers each call the real server as themselves. Every
// answer, list, choice and mail is compared with model.tests. The helpers are in histories/.
import server/scenarios
import ./histories/checks { compare_with_model }
import ./histories/drawing {
  draw_busy_history, draw_everyday_history, draw_stormy_history, draw_vacation_history,
}
import ./main { play }

with scenarios

test "in any history, the server grants, lists, offers and mails just what the model does" (
  seed: u32,
) {
  set_time_limit(5m)
  play(() => compare_with_model(draw_everyday_history(seed)))
}

test "on a busy morning, the hourly limit delays word of a free chair, and never loses it" (
  seed: u32,
) {
  set_time_limit(5m)
  play(() => compare_with_model(draw_busy_history(seed)))
}

test "in stormy weeks, the server previews, moves, cancels and tells just what the model does" (
  seed: u32,
) {
  set_time_limit(5m)
  play(() => compare_with_model(draw_stormy_history(seed)))
}

test "with vacations, the server changes, reports and mails just what the model does" (seed: u32) {
  set_time_limit(5m)
  play(() => compare_with_model(draw_vacation_history(seed)))
}
