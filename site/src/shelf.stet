// Where the browser keeps the diary between visits. It's read once, as the page opens, so that
// another tab can't move this one's calendar.
import ./rules/diary { Diary }

const storage_key = "diary"

pub type Found = nothing | unreadable | page(Diary)

fn make_out(kept: Text?) -> Found {
  claim (result == :nothing) == (kept is none)
  claim every page: Diary {
    if kept == page.to_text() { result == :page(page) }
  }

  text = kept else return :nothing
  if Diary.from_text(text) is some(page) { :page(page) } else { :unreadable }
}

// Whether what's kept is a diary, and not the one that was last seen.
spec fn is_news(kept: Text?, seen: Text?) -> Bool {
  kept != seen and kept is some(text) and Diary.from_text(text) is not none
}

// What this tab last found there or put there.
pub var latest = Storage.get(:local, storage_key)

// What was there when the page opened, unless that has been cleared.
pub var found = make_out(@latest)

// Whether the browser turned down the latest change.
pub var is_refused = false

// A page that hasn't changed isn't put back, since another tab's may be there by now.
pub fn keep(page: Diary) {
  claim before Storage.set(area, name, text) {
    area == :local and name == storage_key and text == page.to_text()
  }

  // It never replaces a diary that this page hasn't seen.
  claim before Storage.set(area, name, _) {
    last Storage.get(area, name) returned kept and not is_news(kept, old @latest)
  }

  claim @is_refused or @latest == page.to_text()
  claim @latest == old @latest or Storage.set returned true
  claim if @is_refused { Storage.set returned false }

  text = page.to_text()
  @is_refused = @latest != text and not Storage.set(:local, storage_key, text)
  if not @is_refused { @latest = text }
}

// Even a browser that's too full to keep a new diary will let go of the old one.
pub fn clear() {
  _ = Storage.set(:local, storage_key, none)
  @latest = none
  @found = :nothing
}
