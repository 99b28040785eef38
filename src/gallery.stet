// The list of published puzzles, with how far the viewer has come in each.
import server/backend { User }
import ../share/fairness { Difficulty }
import ../share/grid { Grid }
import ../share/patch { Patch }
import ./access { Standing, Viewer, reader }
import ./account
import ./state { Puzzle, State }
import ./threads

pub data Card {
  key id: Text,
  title: Text,
  artist: Text,
  difficulty: Difficulty,
  marks: Grid,
  standing: Standing,
  open_count: Int,
  new_count: Int,
  waiting: List<Patch>,
}

// `next` is what to pass as `before` for the following page, if there is one.
pub data CardPage { cards: List<Card>, next: Text? }

pub type Shelf = everything | unfinished | finished

const page_size = 24

// Gives the newest puzzles first.
export query list(user: User, db: State, before: Text?, shelf: Shelf = :everything) -> CardPage {
  page = db.puzzles.all().reversed().page(before else "", page_size, (id, puzzle) => {
    card = card_for(db, reader(user), id, puzzle)
    if is_on(shelf, card) { some(card) } else { none }
  })

  CardPage { cards: page.items, next: page.next }
}

pub fn card_for(db: State, viewer: Viewer, id: Str, puzzle: Puzzle) -> Card {
  outlines = threads.outlines(db, viewer, id)
  Card {
    id,
    title: puzzle.title,
    artist: account.name_or_blank(db, puzzle.artist_id),
    difficulty: puzzle.difficulty,
    marks: access.grid_for(db, viewer, id),
    standing: access.standing(db, viewer, id),
    open_count: outlines.count(outline => outline.is_open()),
    new_count: outlines.count(outline => outline.has_news),
    waiting: outlines.filter(outline => not outline.is_open()).map(outline => outline.patch),
  }
}

fn is_on(shelf: Shelf, card: Card) -> Bool {
  match shelf {
    :everything => true
    :unfinished => card.standing is :not_started | :solving
    :finished => card.standing is :finished
  }
}
