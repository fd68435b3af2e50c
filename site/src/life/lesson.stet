// All that's kept of a group's wetland, in the browser or in a copy.
import bytes { Bytes }
import unicode
import ./soundness { is_sound }
import ./world { World }

pub const longest_group_name = 30
pub type GroupName = Text where it.char_count() <= longest_group_name

// `has_done_job` says whether any job has been done since the start, even one that changed nothing
// or was undone. One that was refused doesn't count.
pub data Lesson { world: World, group: GroupName = "", has_done_job: Bool = false }

// A copy has the field under its first name.
Lesson is Bytes { has_done_job as "has_built" }

pub fn Lesson.new() -> Lesson { Lesson { world: World.for_class() } }

// A copy begins with this, so that any other file can be refused without reading all of it.
pub const signature = "Channels for Eels\n"

pub fn Lesson.to_bytes(self) -> List<u8> { concat([signature, bytes.encode(self)]) }

// Returns none for anything but a whole lesson whose world keeps the rules.
pub fn Lesson.from_bytes(saved: [u8]) -> Lesson? {
  claim if result is some(found) { is_sound(found.world) }

  lesson = try bytes.try_decode<Lesson>(try saved.strip_prefix(signature))
  if is_sound(lesson.world) { lesson } else { none }
}

// The year is counted from 1.
pub fn file_name_for(group: Str, year: Int) -> Text {
  var name = "", is_in_word = false
  for c in group.chars {
    // An accent or a vowel sign may be a character of its own, and then belongs to its letter.
    is_mark = is_in_word and unicode.mark_category(c) is not none
    belongs = unicode.is_letter(c) or unicode.is_digit(c) or is_mark
    if belongs and not is_in_word and not name.is_empty() { name.push('-') }
    if belongs { name.push_char(c) }
    is_in_word = belongs
  }

  "{if name.is_empty() { "wetland" } else { name }}-year-{year}.eels"
}
