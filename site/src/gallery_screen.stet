// The first screen, which lists the published puzzles.
import ../../src/gallery
import ./layout { Shell }

view GalleryScreen(before: Text? = none) at "/" in Shell {
  live page = await Server.gallery.list(before)

  <main class="flow">
    <h1>"Puzzles"</h1>
    if @page.cards.is_empty() { <p class="empty">"No puzzles have been published yet."</p> }
    <ul class="list">
      for card in @page.cards { <li>"{card.title} by {card.artist}"</li> }
    </ul>
    if @page.next is some(next) { <a href="/?before={next}">"Older puzzles"</a> }
  </main>
}
