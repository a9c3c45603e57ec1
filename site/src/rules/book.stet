// All that's saved about one association.
import json { Json }
import ./land { Land }
import ./morning { Morning }

// An id is never used twice, so a new field or member can't inherit a removed one's answers.
pub data Book { land: Land = Land {}, morning: Morning, next_id: Int = 1 }
pub Book is Json

pub fn Book.new_id(edit self) -> Int {
  @next_id += 1
  @next_id - 1
}
