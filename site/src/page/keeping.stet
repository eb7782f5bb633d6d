// The one saved game in the browser's storage.
import router

const key = "quarry-game"

// Whether the last try at saving came to nothing.
pub var has_failed = false

task ask_before_losing_it {
  run while @has_failed

  await router.ask_before_leaving("Leave the quarry? The game isn't being saved.")
}

pub fn load() -> Text? { Storage.get(:local, key) }

pub fn store(text: Str) { @has_failed = not Storage.set(:local, key, text) }
