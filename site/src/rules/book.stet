// All that's saved about one association.
import json { Json }
import unicode
import ./land { Land, Member }
import ./morning { Morning }

// An id is never used twice, so a new field or member can't inherit a removed one's answers.
pub data Book { land: Land = Land {}, morning: Morning, next_id: Int = 1 }
pub Book is Json

pub fn Book.new_id(edit self) -> Int {
  @next_id += 1
  @next_id - 1
}

// Returns false if someone of that name is already listed, since they'd be counted twice.
pub fn Book.add_member(edit self, name: Str) -> Bool {
  if @land.members.any(member => unicode.name_key(member.name) == unicode.name_key(name)) {
    return false
  }

  id = @new_id()
  @land.members.push(Member { id, name })
  true
}
