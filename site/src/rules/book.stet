// All that's saved about one association.
import json { Json }
import unicode
import ./land { Field, Land, Member, Place }
import ./morning { Morning }

// An id is never used twice, so a new field or member can't inherit a removed one's answers.
pub data Book { land: Land = Land {}, morning: Morning, next_id: Int = 1 }
pub Book is Json

pub fn Book.new_id(edit self) -> Int {
  @next_id += 1
  @next_id - 1
}

// Returns false if someone of that name is already listed, since they'd be counted twice.
pub fn Book.add_member(edit self, name: Str) -> Bool {
  if @land.members.any(member => unicode.name_key(member.name) == unicode.name_key(name)) {
    return false
  }

  id = @new_id()
  @land.members.push(Member { id, name })
  true
}

// The file that an association backs up to, or passes to the next burn leader. It has no answers.
data Backup { burn_association: Land }
Backup is Json { is_saved = true }

pub fn write_file(land: Land) -> Text { json.encode(Backup { burn_association: land }) }

pub fn read_file(text: Str) -> Land? { json.try_decode<Backup>(text)?.burn_association }

// Everything gets a new id, so that nothing from a file inherits an answer that was given here.
pub fn Book.replace_land(edit self, land: Land) {
  @land = Land {}
  for field in land.fields {
    id = @new_id()
    @land.fields.push(Field { ..field, id })
  }

  for place in land.places {
    id = @new_id()
    @land.places.push(Place { ..place, id })
  }

  for member in land.members { _ = @add_member(member.name) }
}
