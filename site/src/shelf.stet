// Where the browser keeps the diary between visits. Other copies of the page keep theirs in the
// same place, so this one looks before it puts anything there.
import ./rules/diary { Diary }

const storage_key = "diary"

pub type Found = nothing | unreadable | page(Diary)

// The browser turned down the latest change, or another copy made it and this one has caught up.
pub type Notice = refused | carried_on

// The text that this copy of the page last opened from there or put there.
var last_seen = Storage.get(:local, storage_key)

// What was there when this copy opened or last caught up, unless that has been cleared.
pub var at_opening = make_out(@last_seen)

// Whether another copy has changed the kept diary. If so, this one catches up before anything more
// is drawn, which drops whatever had just been done to the old page.
pub var is_out_of_date = false

pub var notice: Notice? = none

fn make_out(kept: Text?) -> Found {
  claim (result == :nothing) == (kept is none)
  claim every page: Diary {
    if kept == page.to_text() { result == :page(page) }
  }

  text = kept else return :nothing
  if Diary.from_text(text) is some(page) { :page(page) } else { :unreadable }
}

// Whether what's kept is a diary, and not the one that was last seen.
spec fn is_news(kept: Text?, seen: Text?) -> Bool {
  kept != seen and kept is some(text) and Diary.from_text(text) is not none
}

// Whether this is the diary that was last opened or stored. Only claims call this and the next
// function, which would be spec functions if those could read a var.
pub fn has_seen(page: Diary) -> Bool { @last_seen == page.to_text() }

// The page is on the shelf, unless this copy is out of date or the browser refused it.
pub fn has_kept_if_possible(page: Diary) -> Bool {
  @is_out_of_date or @notice == :refused or has_seen(page)
}

pub fn look() {
  claim last Storage.get(:local, storage_key) returned kept
    and @is_out_of_date == is_news(kept, @last_seen)

  kept = Storage.get(:local, storage_key)
  @is_out_of_date = kept != @last_seen and make_out(kept) is :page(_)
}

// A page that hasn't changed isn't put back.
pub fn keep(page: Diary) {
  claim before Storage.set(area, name, text) {
    area == :local and name == storage_key and text == page.to_text()
  }

  // It never replaces a diary that this page hasn't seen, and only holds back for one.
  claim before Storage.set(area, name, _) {
    last Storage.get(area, name) returned kept and not is_news(kept, old @last_seen)
  }

  claim last Storage.get(:local, storage_key) returned kept
    and @is_out_of_date == is_news(kept, old @last_seen)

  claim has_kept_if_possible(page)
  claim @last_seen == old @last_seen or Storage.set returned true
  claim if @notice == :refused { Storage.set returned false }

  text = page.to_text()
  look()
  if @notice == :refused { @notice = none }
  if @is_out_of_date or @last_seen == text { return }

  if Storage.set(:local, storage_key, text) {
    @last_seen = text
    @notice = none
  } else {
    @notice = :refused
  }
}

// Leaves things as a reload would find them.
pub fn catch_up() {
  claim last Storage.get(:local, storage_key) returned kept and @last_seen == kept
  claim every page: Diary {
    if has_seen(page) { @at_opening == :page(page) }
  }

  claim Storage.set never called

  @last_seen = Storage.get(:local, storage_key)
  @at_opening = make_out(@last_seen)
  @is_out_of_date = false
  @notice = :carried_on
}

// Even a browser that's too full to keep a new diary will let go of the old one.
pub fn clear() {
  _ = Storage.set(:local, storage_key, none)
  @last_seen = none
  @at_opening = :nothing
}
