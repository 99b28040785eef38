// The first screen, which lists the published puzzles.
import icons { Icon }
import router
import widgets/tabs
import ../../src/gallery { Card, Shelf }
import ./layout { Shell }
import ./thumbnail { Thumbnail }

table shelf_label(shelf: Shelf) -> Str {
  :everything => "All"
  :unfinished => "To solve"
  :finished   => "Finished"
}

table empty_shelf(shelf: Shelf) -> Str {
  :everything => "No puzzles have been published yet."
  :unfinished => "There's nothing left for you to solve."
  :finished   => "The puzzles that you finish will hang here."
}

view GalleryScreen(shelf: Shelf = :everything, before: Text? = none) at "/" in Shell {
  live page = await Server.gallery.list(before, shelf: shelf)

  <main class="flow">
    <hgroup>
      <h1>"Puzzles"</h1>
      <p>"Each outline is a conversation. Solve the squares inside it, and it opens."</p>
    </hgroup>
    <tabs.Tabs
      id="shelves"
      aria-label="Puzzles to show"
      items={Shelf.all}
      selected={shelf}
      on.select={router.replace("/?shelf={value.name}")}
    >
      view label(item) { {shelf_label(item)} }
    </tabs.Tabs>
    <tabs.Panel id="shelves">
      if @page.cards.is_empty() { <p class="empty">{empty_shelf(shelf)}</p> }
      <ul class="tiles">
        for card in @page.cards { <PuzzleTile card={card}/> }
      </ul>
    </tabs.Panel>
    <nav class="row" aria-label="Pages">
      if before is not none { <a href="/?shelf={shelf.name}">"Newest puzzles"</a> }
      if @page.next is some(next) {
        <a class="end" href="/?shelf={shelf.name}&before={next}">"Older puzzles"</a>
      }
    </nav>
  </main>
}

view PuzzleTile(card: Card) {
  <li class="card">
    <Thumbnail marks={card.marks} patches={card.waiting}/>
    if card.new_count > 0 { <span class="badge news">"{card.new_count} new"</span> }
    <h2><a href="/puzzles/{card.id}">{card.title}</a></h2>
    <small class="muted">
      "{card.marks.width} × {card.marks.height} · {card.difficulty.label} · "
      <bdi>{card.artist}</bdi>
    </small>
    <div class="row">
      match card.standing {
        :artist => <span class="badge">"Yours"</span>
        :not_started => <span class="badge">"Not started"</span>
        :solving => <span class="badge primary">"{card.marks.percent_marked()}% marked"</span>
        :finished => <span class="badge success">"Solved"</span>
      }
      if card.open_count > 0 {
        <span class="tally open"><Icon name={icons.message_circle}/>"{card.open_count} open"</span>
      }
      if not card.waiting.is_empty() {
        <span class="tally waiting"><Icon name={icons.lock}/>"{card.waiting.size} waiting"</span>
      }
    </div>
  </li>
}
