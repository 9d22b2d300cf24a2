// Where the browser keeps the diary between visits. Other copies of the page keep theirs in the
// same place, so this one looks before it puts anything there.
import ./rules/diary { Diary }

const storage_key = "diary"

pub type Found = nothing | unreadable | page(Diary)

fn make_out(kept: Text?) -> Found {
  claim (result == :nothing) == (kept is none)
  claim every page: Diary {
    if kept == page.to_text() { result == :page(page) }
  }

  text = kept else return :nothing
  if Diary.from_text(text) is some(page) { :page(page) } else { :unreadable }
}

// Whether what's kept is a diary, and not the one that was last seen.
spec fn is_news(kept: Text?, seen: Text?) -> Bool {
  kept != seen and kept is some(text) and Diary.from_text(text) is not none
}

// What this copy of the page last found there or put there.
pub var latest = Storage.get(:local, storage_key)

// What was there when the page opened or last caught up, unless that has been cleared.
pub var found = make_out(@latest)

// Whether the browser turned down the latest change.
pub var is_refused = false

// Whether another copy has changed the kept diary. If so, playback catches up before anything more
// is drawn, which drops whatever had just been done to the old page.
pub var is_out_of_date = false

// Whether this copy has caught up with another, and has changed nothing since.
pub var was_carried_on = false

pub fn look() {
  claim last Storage.get(:local, storage_key) returned kept
    and @is_out_of_date == is_news(kept, @latest)

  kept = Storage.get(:local, storage_key)
  @is_out_of_date = kept != @latest and make_out(kept) is :page(_)
}

// A page that hasn't changed isn't put back.
pub fn keep(page: Diary) {
  claim before Storage.set(area, name, text) {
    area == :local and name == storage_key and text == page.to_text()
  }

  // It never replaces a diary that this page hasn't seen, and only holds back for one.
  claim before Storage.set(area, name, _) {
    last Storage.get(area, name) returned kept and not is_news(kept, old @latest)
  }

  claim last Storage.get(:local, storage_key) returned kept
    and @is_out_of_date == is_news(kept, old @latest)

  claim @is_out_of_date or @is_refused or @latest == page.to_text()
  claim @latest == old @latest or Storage.set returned true
  claim if @is_refused { Storage.set returned false }

  text = page.to_text()
  look()
  @is_refused = false
  if @is_out_of_date or @latest == text { return }

  @was_carried_on = false
  if Storage.set(:local, storage_key, text) { @latest = text } else { @is_refused = true }
}

// Leaves things as a reload would find them.
pub fn catch_up() {
  claim last Storage.get(:local, storage_key) returned kept and @latest == kept
  claim every page: Diary {
    if @latest == page.to_text() { @found == :page(page) }
  }

  claim Storage.set never called

  @latest = Storage.get(:local, storage_key)
  @found = make_out(@latest)
  @is_refused = false
  @is_out_of_date = false
  @was_carried_on = true
}

// Even a browser that's too full to keep a new diary will let go of the old one.
pub fn clear() {
  _ = Storage.set(:local, storage_key, none)
  @latest = none
  @found = :nothing
}
