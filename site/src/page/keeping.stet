// The one saved game in the browser's storage, which every tab shares.
import router

pub const key = "quarry-game"

// A tab is overtaken once another has saved, and stays so until it loads again.
pub type Standing = saving | failing | overtaken

pub var standing = Standing.saving

// What this tab last loaded or saved.
var own_text: Text? = none

task ask_before_losing_it {
  run while @standing is :failing

  await router.ask_before_leaving("Leave the quarry? The game isn't being saved.")
}

pub fn load() -> Text? {
  (@own_text, @standing) = (Storage.get(:local, key), :saving)
  @own_text
}

// This looks for itself, since a tab that was asleep may not have heard the other's save. Storage
// that has only been emptied holds nobody else's game.
pub fn is_overtaken() -> Bool {
  if Storage.get(:local, key) is some(text) and @own_text != text { @standing = :overtaken }
  @standing is :overtaken
}

// A browser has no lock on its storage, so a tab with nothing new to save doesn't write at all.
pub fn store(text: Str) {
  if Storage.get(:local, key) == text or Storage.set(:local, key, text) {
    (@own_text, @standing) = (text, :saving)
  } else {
    @standing = :failing
  }
}
