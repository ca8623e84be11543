// Decides for one dock between more exceptions and a fresh cascade. Sizes are in bytes. A dock
// keeps its old list until it switches, so all of a download has to fit in the memory that's free.

// The newest edition, with its own exceptions.
pub data Fresh { cascade_size: u32, exceptions_size: u32, is_short: Bool }

// A patch to the exceptions of the edition that the dock has.
pub data Correction {
  patch_size: u32,
  old_exceptions_size: u32,
  new_exceptions_size: u32,
  stays_short: Bool,
  has_newer_edition: Bool,
}

pub type Choice = fresh | correction | no_room(needed: Int)

pub fn Fresh.memory(self) -> Int { Int(@cascade_size) + @exceptions_size }

// The dock merges the patch and its old exceptions into a new list.
pub fn Correction.memory(self) -> Int { Int(@patch_size) + @new_exceptions_size }

// Whether a dock that has room for either should move to the fresh cascade. That costs far more to
// send, so it waits until the exceptions are long, or are about to take the room that it needs.
fn should_move_on(free_memory: u32, fresh: Fresh, correction: Correction) -> Bool {
  free_after = Int(free_memory) + correction.old_exceptions_size - correction.new_exceptions_size
  correction.has_newer_edition and (not correction.stays_short or free_after < fresh.memory())
}

// Once the newest edition's exceptions are long, the next one is seconds away. A dock that took
// them now could be left with no room for it, or for any later one. It needn't wait if it has room
// for one more of that size than the lists that it holds, or for no cascade at all.
pub fn should_wait(free_memory: u32, fresh: Fresh, list_count: Size) -> Bool {
  not fresh.is_short and fresh.cascade_size <= free_memory < (list_count + 1) * fresh.memory()
}

// `correction` is none if the dock holds nothing that the server can correct.
pub fn choose(free_memory: u32, fresh: Fresh, correction: Correction?) -> Choice {
  spec fresh_fits = fresh.cascade_size + fresh.exceptions_size <= free_memory
  spec correction_fits =
    correction is some(c) and c.patch_size + c.new_exceptions_size <= free_memory

  // Nothing is chosen that won't fit, and a dock is refused only if nothing would.
  claim if result is :fresh { fresh_fits }
  claim if result is :correction { correction_fits }
  claim (result is :no_room(_)) == (not fresh_fits and not correction_fits)
  claim if result is :no_room(needed) { free_memory < needed <= fresh.memory() }

  can_take_fresh = fresh.memory() <= free_memory
  if correction is some(patch) and patch.memory() <= free_memory {
    moves_on = can_take_fresh and should_move_on(free_memory, fresh, patch)
    return if moves_on { :fresh } else { :correction }
  }

  if can_take_fresh { return :fresh }
  :no_room(min(fresh.memory(), correction?.memory() else fresh.memory()))
}
