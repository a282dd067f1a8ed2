// Where the watch book is kept. It belongs to the browser, and each watch is a record of its own,
// so two tabs that save at once can't lose each other's.
import storage
import ../rules/book { Entry }

live book = storage.records<Entry>("watch-book", shows_notice: false)

pub live entries = @book.all.values()
pub live is_loading = @book.is_loading
pub live is_unavailable = @book.is_unavailable
pub live unreadable_count = @book.unreadable.size
pub live has_failed = @book.has_failed

// Waits until they're saved. An entry that's there already stays as it is, since it may have been
// saved just before a reload, or by a copy of this tab.
pub fn file(finished: [Entry]) {
  await until not @book.is_loading
  for entry in finished {
    if not @book.all.has(entry.key()) { @book.set(entry.key(), entry) }
  }

  await until @book.is_saved
}

pub fn empty() {
  for key in @book.all.keys() + @book.unreadable { @book.remove(key) }
}
