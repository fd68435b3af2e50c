// All that's kept of a group's wetland, in the browser or in a copy.
import bytes { Bytes }
import ./soundness { is_sound }
import ./world { World }

pub const longest_group_name = 30
pub type GroupName = Text where it.char_count() <= longest_group_name

// `has_built` says whether any job has been done since the start.
pub data Lesson { world: World, group: GroupName = "", has_built: Bool = false }
Lesson is Bytes

// A copy begins with this, so that any other file can be refused without reading all of it.
pub const signature = "Channels for Eels\n"

pub fn Lesson.to_bytes(self) -> List<u8> { concat([signature, bytes.encode(self)]) }

// Returns none for anything but a whole lesson whose world keeps the rules.
pub fn Lesson.from_bytes(saved: [u8]) -> Lesson? {
  lesson = try bytes.try_decode<Lesson>(try saved.strip_prefix(signature))
  if is_sound(lesson.world) { lesson } else { none }
}
