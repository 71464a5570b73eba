// Bringing back games that an earlier release put aside, because it couldn't read them.
import widgets/dialog
import ../rules/bookmarks { Bookmarks, gather, read_bookmarks }
import ../words/sentences { warning_of_loss }
import ./saves

// Before a release saves over text that it can't read, it copies that to a key that begins so.
pub const key_prefix = "bookmarks.unread"

data PutAside { key: Text, save: Bookmarks }

// The saves that were put aside, if this release can read them and they have a game in them.
fn find_all() -> List<PutAside> {
  Storage.keys(:unsent).filter(key => key.starts_with(key_prefix)).filter_map(key => {
    save = try read_save(key)
    if save.tales_begun().is_empty() { none } else { some(PutAside { key, save }) }
  })
}

fn read_save(key: Str) -> Bookmarks? { read_bookmarks(try Storage.get(:unsent, key)) }

pub fn has_games() -> Bool { not find_all().is_empty() }

// Returns whether the answer was yes.
pub fn ask_to_bring_back() -> Bool {
  (found, when_asked) = (find_all(), copy saves.bookmarks)
  if found.is_empty() { return false }
  gathered = gather(found.map(it => it.save))
  passed_over = found.flat_map(it => it.save.tales_lost_to(gathered))
  detail = warning_of_loss(when_asked.tales_lost_to(gathered), passed_over)
  is_agreed =
    await dialog.confirm("Bring back earlier games?", detail: detail, accept: "Bring back")
  if is_agreed { bring_back(found, gathered, when_asked) }
  is_agreed
}

fn bring_back(found: [PutAside], gathered: Bookmarks, when_asked: Bookmarks) {
  saves.change(it => it.bring_back(gathered, when_asked))

  // Until they're really saved, what was put aside is the only copy of the games.
  if saves.was_out_of_date or saves.has_failed { return }
  for it in found {
    // While the question was up, the key may have been freed and used again.
    if read_save(it.key) == it.save { _ = Storage.set(:unsent, it.key, none) }
  }
}
