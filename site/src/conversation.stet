// The comments in an open thread, and the form for answering them.
import avatar { Avatar }
import widgets/relative_time { RelativeTime }
import ../../src/comments { Post }
import ../../src/threads { Outline }

pub view Conversation(outline: Outline) {
  live posts = Server.comments.list(outline.id)

  if @posts is some(posts) {
    <ol class="posts" tabindex="-1">
      for post in posts key post.comment.id { <PostItem post={post}/> }
    </ol>
  } else {
    <div class="skeleton"></div>
  }
  <form
    key={outline.id}
    on.submit={
      await Server.comments.reply(outline.id, form)
      form.reset()
    }
  >
    <label>
      "Your reply"
      <textarea
        name="text"
        rows="3"
        placeholder="Keep to the squares in this outline"
        required
      ></textarea>
    </label>
    <footer><button class="primary">"Reply"</button></footer>
  </form>
}

view PostItem(post: Post) {
  <li tabindex="-1">
    <div class="row byline">
      <Avatar name={post.author}/>
      <strong>{post.author}</strong>
      if post.is_by_artist { <span class="badge primary">"Artist"</span> }
      <small class="muted"><RelativeTime at={post.written_at} is_past={true}/></small>
    </div>
    <p class="words">{post.comment.text}</p>
  </li>
}
