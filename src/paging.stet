// Lists a branch's history a page at a time, and keeps the reader's place while the history
// changes.
import error
import json { Json }
import server/db { Page, Tx }
import server/http { SignedIn }
import server/owned
import server/verbs { Verbs }
import ./access
import ./branches
import ./histories { Entry }
import ./names { BranchName }
import ./spots { Spot }

pub fn add_routes(edit router: http.Router<Text>) {
  router.query("GET /branches/:name/applied", list_entries)
}

data EntryView is Json { id: Int, patch: Text }

// Where a page ended. Its spot is only right until entries next shift, so this has its entry too.
data Bookmark {
  entry: Int,
  moves: Int,
  shifts: Int,    // How many calls had shifted some of the branch's entries.
  by_spot: Text,  // The library's `next`.
}

fn Bookmark.text(self) -> Text { "{@entry}.{@moves}.{@shifts}.{@by_spot}" }

fn Bookmark.parse(text: Str) -> Bookmark? {
  [entry, moves, shifts, by_spot] = text.split('.').list() else return none
  Bookmark {
    entry: try entry.to_int(),
    moves: try moves.to_int(),
    shifts: try shifts.to_int(),
    by_spot,
  }
}

fn list_entries(
  _: SignedIn<Text>,
  edit tx: Tx,
  name: BranchName,
  paging: owned.Wanted<1000>,
) -> Page<EntryView> {
  branch = branches.find(edit tx, name).id.value
  shifts = spots.shift_count(edit tx, branch)
  var rows = access.history(branch), wanted = paging.page()

  // Any other text is left for the library to judge.
  if wanted.after is some(text) and Bookmark.parse(text) is some(mark) {
    if mark.shifts == shifts {
      wanted.after = mark.by_spot
    } else {
      spot = tx.one<Spot>("select * from {rows} where id = {mark.entry} and moves = {mark.moves}")
        else fail error.conflict(
          "The history has changed, so start from its first page.",
          code: "place_lost",
        )
      rows = rows.where("(position, part, place) > ({spot.position}, {spot.part}, {spot.place})")
      wanted.after = none
    }
  }

  page = tx.page<Entry>(rows, "position, part, place", wanted)
  Page {
    items: page.items.map(entry => EntryView { id: entry.id, patch: entry.patch }),
    next: if page.next is some(by_spot) and page.items.last() is some(last) {
      Bookmark { entry: last.id, moves: last.moves, shifts, by_spot }.text()
    } else {
      none
    },
  }
}
