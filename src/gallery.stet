// The list of published puzzles.
import server/backend { User }
import ./account
import ./state { State }

pub data Card { key id: Text, title: Text, artist: Text, published_at: Moment }

// `next` is what to pass as `before` for the following page, if there is one.
pub data CardPage { cards: List<Card>, next: Text? }

const page_size = 24

// Gives the newest puzzles first.
export query list(_user: User, db: State, before: Text?) -> CardPage {
  page = db.puzzles.all().reversed().page(before else "", page_size, (id, puzzle) => Card {
    id,
    title: puzzle.title,
    artist: account.name_of(db, puzzle.artist_id),
    published_at: puzzle.published_at,
  })

  CardPage { cards: page.items, next: page.next }
}
