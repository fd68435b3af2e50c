// Keeps the lesson in the browser, and warns when it can't. Each tab has a number, and only ever
// writes under its own key, so an older tab can't overwrite a newer one's wetland however their
// writes fall. A visit reads the highest-numbered key.
import codec
import router
import widgets/toasts
import ../life/lesson { Lesson }
import ./game

const key_prefix = "wetland/"

fn key_of(tab: Int) -> Text { "{key_prefix}{tab}" }

fn tabs_with_keys() -> List<Size> {
  Storage.keys(:local).filter_map(key => Size.of(try (try key.strip_prefix(key_prefix)).to_int()))
}

// The clock puts tabs in order while nothing can be stored, and the keys do if the clock goes back.
// The random part tells apart two tabs that open at once.
var this_tab =
  max(Clock.now().ms() * 1000, (tabs_with_keys().max() else 0) + 1) + Random.below(1000)

// This is false while the browser won't keep the lesson, or a newer tab has taken over.
var is_kept = true

pub type Found = nothing | unreadable | lesson(Lesson)

// What the browser had kept when the page opened.
pub var found = find()

fn find() -> Found {
  newest = tabs_with_keys().max() else return :nothing
  text = Storage.get(:local, key_of(newest)) else return :nothing
  saved = codec.from_base64(text) else return :unreadable
  :lesson(Lesson.from_bytes(saved) else return :unreadable)
}

// Keeping the wetland at once tells any older tab that this one has taken over.
task arrive {
  match @found {
    :nothing => {}
    :unreadable => toasts.show(
      "The saved wetland couldn't be read, so this is a new one.",
      kind: :warning,
      duration: 0s,
    )
    :lesson(_) => game.welcome_back()
  }

  keep()
}

// This lets a timed save see that a later one has overtaken it.
var times_kept = 0

pub fn keep() {
  @is_kept = store(@this_tab, game.lesson.to_bytes())
  @times_kept += 1
}

task keep_up_to_date {
  run while game.pace != :paused or not @is_kept

  loop {
    await sleep(4s)

    // The two halves of the work fall in different frames, so that neither frame is late.
    (saved, count) = (game.lesson.to_bytes(), @times_kept)
    await sleep(50ms)
    if @times_kept == count { @is_kept = store(@this_tab, saved) }
  }
}

fn store(tab: Int, saved: [u8]) -> Bool {
  // A tab writes only under its own key, and removes only those of older tabs.
  claim before Storage.set(_, key, text) {
    if text is none {
      any older: Int { older < tab and key == key_of(older) }
    } else {
      key == key_of(tab)
    }
  }

  tabs = tabs_with_keys()
  if tabs.any(other => other > tab) { return false }
  if not Storage.set(:local, key_of(tab), codec.base64(saved)) { return false }

  // An older wetland goes only once this one is safe.
  for other in tabs {
    if other < tab { _ = Storage.set(:local, key_of(other), none) }
  }

  true
}

// A tab that was frozen, or left by a link, has missed the other tabs' writes.
task notice_newer_tab {
  loop {
    await Window.wait_for(["storage", "pageshow", "visibilitychange"])
    if tabs_with_keys().any(other => other > @this_tab) { @is_kept = false }
  }
}

task guard_work {
  run while game.lesson.has_done_job and not @is_kept

  await router.ask_before_leaving("Leave the wetland? Your work will be lost.")
}

pub view NotKept() {
  if not @is_kept {
    <p class="not-kept" role="alert">"This wetland isn't being saved. Save a copy to keep it."</p>
  }
}
