// The comments in an open thread.
import avatar { Avatar }
import widgets/relative_time { RelativeTime }
import widgets/toasts
import ../../share/outline { Outline }
import ../../share/patch { Patch }
import ../../src/comments { Post, Readable }
import ../../src/reading
import ./comment_editor { CommentEditor }
import ./held_notice { HeldNotice }
import ./late_calls
import ./post_menu { PostMenu }
import ./quotation { Quotation, element_id }
import ./reporting { ReportForm }
import ./talk
import ./workspace

pub view Conversation(outline: Outline, whole: Patch, chat: talk.talk) {
  live posts = Server.comments.list(outline.id)
  live by_id = Map.of(@posts else [], post => (post.id, post))

  // A held comment hasn't been shown, so it's still new if it's released.
  live last_id = @posts?.last_where(post => post.body is :readable(_))?.id

  task mark_read {
    restart on @last_id

    shown = @last_id else return

    // If this fails the thread just stays new, which isn't worth a notice.
    await Server.reading.mark_read(outline.id, shown) catch _ {}
  }

  fn begin_report(body: Readable) {
    if body.report_refusal is some(reason) {
      toasts.show(reason)
    } else {
      chat.begin(:reporting(body.comment.id, outline.patch))

      // Far down a thread, the form is out of view, and so are a tall board's first rows.
      workspace.scroll_to_top()
    }
  }

  if @posts is some(posts) {
    if chat.choice is some(:reporting(comment_id, _)) {
      <ReportForm
        key={comment_id}
        post={posts.first_where(it => it.id == comment_id)}
        patch={outline.patch}
        whole={whole}
        chat={chat}
      />
    }
    <ol class="posts" tabindex="-1">
      if posts.first()?.id != outline.id {
        <li class="muted">"The first comment was removed."</li>
      }
      for post in posts {
        match post.body {
          :readable(body) => <PostItem
            post={post}
            body={body}
            on.answer={chat.answer(post.id)}
            on.report={begin_report(body)}
          >
            if body.answered_id is some(id) { <Quotation post={@by_id.get(id)}/> }
          </PostItem>
          :held(hold) => <li id={element_id(post.id)} tabindex="-1">
            <Byline post={post}></Byline><p class="held"><HeldNotice hold={hold}/></p>
          </li>
        }
      }
    </ol>
  } else {
    <div class="skeleton"></div>
  }
}

view Byline(post: Post, children: view()) {
  <div class="row byline">
    <Avatar name={post.author}/>
    <strong><bdi>{post.author}</bdi></strong>
    if post.is_by_artist { <span class="badge primary">"Artist"</span> }
    children()
  </div>
}

view PostItem(post: Post, body: Readable, on.answer, on.report, children: view()) {
  var is_editing = false
  live sender = late_calls.sender()

  <li id={element_id(post.id)} tabindex="-1">
    <Byline post={post}>
      <small class="muted">
        <RelativeTime at={body.written_at} is_past={true}/>
        if body.is_edited { " · edited" }
      </small>
      <PostMenu
        author={post.author}
        body={body}
        on.answer={on.answer()}
        on.reword={
          @is_editing = true
          @sender.move_on()
        }
        on.report={on.report()}
      />
    </Byline>
    children()
    if @is_editing {
      <CommentEditor comment={body.comment} sender={@sender} on.close={@is_editing = false}/>
    } else {
      <p class="words">{body.comment.text}</p>
    }
  </li>
}
