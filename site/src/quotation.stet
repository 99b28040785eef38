// The line above an answer that says which comment it's about. It's drawn from that comment as the
// reader was sent it, so it can't show words that are gone, or are held from them.
import ../../src/comments { Post }
import ./held_notice { HeldNotice }

const quoted_characters = 80

// `post` is none once the comment has been removed.
pub view Quotation(post: Post?) {
  fn go_to(id: Str) {
    Window.focus(element_id(id))
    Window.scroll_to(element_id(id))
  }

  if post is some(quoted) {
    <button type="button" class="plain quotation" on.click={go_to(quoted.id)}>
      <strong><bdi>{quoted.author}</bdi> ": "</strong>
      match quoted.body {
        :readable(body) => "{excerpt(body.comment.text)}"
        :held(hold) => <span class="held"><HeldNotice hold={hold}/></span>
      }
    </button>
  } else {
    <div class="quotation">"Answering a removed comment"</div>
  }
}

pub fn element_id(comment_id: Str) -> HtmlName { "comment-{comment_id}" }

fn excerpt(words: Str) -> Text {
  line = words.replace("\r\n", " ").replace("\n", " ").replace("\r", " ")
  start = line.first_chars(quoted_characters)
  if start.size < line.size { "{start}…" } else { start }
}

expect excerpt("a\r\nb\rc\n\nd") == "a b c  d"
expect excerpt("🪑".repeat(80)) == "🪑".repeat(80)
expect excerpt("a".repeat(80) + "\n") == "a".repeat(80) + "…"
