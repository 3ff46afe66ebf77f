// After a press that got no answer, Stet's page takes the same call for another try at it, even
// hours later, and is sent that press's reply again. So each press gives its mutation an id of its
// own, which makes it a different call. The server has no need to read it.

// A script, which chooses its own idempotency keys, may leave it out.
pub type PressId = Int?

pub fn new_id() -> PressId { Random.below(1_000_000_000_000) }
