// Keeps a lesson in the browser. Each tab has a number, and only ever writes under its own key, so
// an older tab can't overwrite a newer one's wetland however their writes fall. A visit reads the
// highest-numbered key.
import codec
import ../life/lesson { Lesson }

const key_prefix = "wetland/"

fn key_of(tab: Int) -> Text { "{key_prefix}{tab}" }

fn tabs_with_keys() -> List<Size> {
  Storage.keys(:local).filter_map(key => Size.of(try (try key.strip_prefix(key_prefix)).to_int()))
}

// The clock puts tabs in order while nothing can be stored, and the keys do if the clock goes back.
// The random part tells apart two tabs that open at once.
var this_tab =
  max(Clock.now().ms() * 1000, (tabs_with_keys().max() else 0) + 1) + Random.below(1000)

// This is false while the browser won't keep the lesson, or a newer tab has taken over.
pub var is_kept = true

pub type Found = nothing | unreadable | lesson(Lesson)

pub fn find() -> Found {
  newest = tabs_with_keys().max() else return :nothing
  text = Storage.get(:local, key_of(newest)) else return :nothing
  saved = codec.from_base64(text) else return :unreadable
  :lesson(Lesson.from_bytes(saved) else return :unreadable)
}

pub fn keep(saved: [u8]) { @is_kept = store(@this_tab, saved) }

fn store(tab: Int, saved: [u8]) -> Bool {
  // A tab writes only under its own key, and removes only those of older tabs.
  claim before Storage.set(_, key, text) {
    if text is none {
      any older: Int { older < tab and key == key_of(older) }
    } else {
      key == key_of(tab)
    }
  }

  tabs = tabs_with_keys()
  if tabs.any(other => other > tab) { return false }
  if not Storage.set(:local, key_of(tab), codec.base64(saved)) { return false }

  // An older wetland goes only once this one is safe.
  for other in tabs {
    if other < tab { _ = Storage.set(:local, key_of(other), none) }
  }

  true
}

// A tab that was frozen, or left by a link, has missed the other tabs' writes.
task notice_newer_tab {
  loop {
    await Window.wait_for(["storage", "pageshow", "visibilitychange"])
    if tabs_with_keys().any(other => other > @this_tab) { @is_kept = false }
  }
}

pub view NotKept() {
  if not @is_kept {
    <p class="not-kept" role="alert">"This wetland isn't being saved. Save a copy to keep it."</p>
  }
}
