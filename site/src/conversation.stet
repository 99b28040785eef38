// The comments in an open thread, and the form for answering them.
import avatar { Avatar }
import calls
import editing { Draft }
import icons { Icon }
import widgets/dialog
import widgets/menus
import widgets/relative_time { RelativeTime }
import widgets/toasts
import ../../share/patch { Patch }
import ../../src/comments { Comment, Post, Readable }
import ../../src/reading
import ../../src/threads { Outline }
import ./late_calls { WatchedForm }
import ./quotation { Quotation, element_id }
import ./reporting { ReportForm }
import ./talk

pub view Conversation(outline: Outline, whole: Patch, chat: talk.talk) {
  live posts = Server.comments.list(outline.id)
  live by_id = Map.of(@posts else [], post => (post.id, post))

  // A held comment hasn't been shown, so it's still new if it's released.
  live last_id = @posts?.last_where(post => post.body is :readable(_))?.id

  task mark_read {
    restart on @last_id

    shown = @last_id else return

    // If this fails the thread just stays new, which isn't worth a notice.
    await Server.reading.mark_read(outline.id, shown) catch _ {}
  }

  fn begin_report(body: Readable) {
    if body.report_refusal is some(reason) {
      toasts.show(reason)
    } else {
      chat.begin(:reporting(body.comment.id, outline.patch))

      // Far down a thread, the form is out of view, and so are a tall board's first rows.
      Window.scroll_to("workspace")
    }
  }

  if @posts is some(posts) {
    if chat.choice is some(:reporting(comment_id, _)) {
      <ReportForm
        key={comment_id}
        post={posts.first_where(it => it.id == comment_id)}
        patch={outline.patch}
        whole={whole}
        chat={chat}
      />
    }
    <ol class="posts" tabindex="-1">
      if posts.first()?.id != outline.id {
        <li class="muted">"The first comment was removed."</li>
      }
      for post in posts {
        match post.body {
          :readable(body) => <PostItem
            post={post}
            body={body}
            on.answer={chat.answer(post.id)}
            on.report={begin_report(body)}
          >
            if body.answered_id is some(id) { <Quotation post={@by_id.get(id)}/> }
          </PostItem>
          :held(hold) => <li id={element_id(post.id)} tabindex="-1">
            <Byline post={post}></Byline><p class="held"><HeldNotice hold={hold}/></p>
          </li>
        }
      }
    </ol>
  } else {
    <div class="skeleton"></div>
  }
}

// A choice outlasts its comment, so that an answer is never sent as a plain reply unawares.
pub view ReplyForm(chat: talk.talk) {
  <form
    id="reply-form"
    hidden={chat.choice is some(:new_thread(_))}
    key={chat.thread_id}
    on.submit={
      sent = chat.answerer.stamp()
      await Server.comments.reply(chat.thread_id, form, answered_id: chat.answered_id)
      form.reset()
      chat.end_answer(sent)
    }
  >
    if chat.answered_id is some(id) {
      <div class="row answering">
        <strong id="answering" role="status">
          if chat.is_answer_stranded {
            "Answering a removed comment"
          } else {
            <Answering thread_id={chat.thread_id} id={id}/>
          }
        </strong>
        if not chat.is_answer_stranded {
          <button
            type="button"
            class="small end"
            aria-label="Cancel answering"
            on.click={chat.answer(none)}
          >
            "Cancel"
          </button>
        }
      </div>
    }
    <label>
      "Your reply"
      <textarea
        id="reply"
        name="text"
        rows="3"
        placeholder="Keep to the squares in this outline"
        aria-describedby={if chat.answered_id is not none { "answering" }}
        required
      ></textarea>
    </label>
    <footer><button class="primary">"Reply"</button></footer>
  </form>
}

view Answering(thread_id: Text, id: Text) {
  live posts = Server.comments.list(thread_id)

  if @posts is some(posts) {
    "Answering "
    if posts.first_where(it => it.id == id) is some(post) {
      <bdi>{post.author}</bdi>
    } else {
      "a removed comment"
    }
  }
}

view Byline(post: Post, children: view()) {
  <div class="row byline">
    <Avatar name={post.author}/>
    <strong><bdi>{post.author}</bdi></strong>
    if post.is_by_artist { <span class="badge primary">"Artist"</span> }
    children()
  </div>
}

// This stands in for a comment's words.
pub view HeldNotice(hold: Patch) {
  <Icon name={icons.eye_off}/>" Held as a possible spoiler · {hold.label()}"
}

view PostItem(post: Post, body: Readable, on.answer, on.report, children: view()) {
  var is_editing = false
  live sender = late_calls.sender()

  <li id={element_id(post.id)} tabindex="-1">
    <Byline post={post}>
      <small class="muted">
        <RelativeTime at={body.written_at} is_past={true}/>
        if body.is_edited { " · edited" }
      </small>
      <PostMenu
        author={post.author}
        body={body}
        on.answer={on.answer()}
        on.reword={
          @is_editing = true
          @sender.move_on()
        }
        on.report={on.report()}
      />
    </Byline>
    children()
    if @is_editing {
      <CommentEditor comment={body.comment} sender={@sender} on.close={@is_editing = false}/>
    } else {
      <p class="words">{body.comment.text}</p>
    }
  </li>
}

view PostMenu(author: Text, body: Readable, on.answer, on.reword, on.report) {
  live decision = calls.deciding_on(body.comment)

  action remove() {
    skip if running

    if await dialog.confirm(
      "Remove {author}'s comment?",
      detail: "Any replies to it will stay.",
      accept: "Remove it",
      is_destructive: true,
    ) {
      await Server.comments.remove(@decision.seen)
    }
  }

  action remove_all() {
    skip if running

    if await dialog.confirm(
      "Remove all that {author} has written on this puzzle?",
      detail: "Other people's comments will stay. This can't be undone.",
      accept: "Remove them all",
      is_destructive: true,
    ) {
      await Server.comments.remove_all(body.comment.thread_id, body.comment.id)
    }
  }

  <menus.Menu class="ghost icon small end" aria-label="Options for {author}'s comment">
    view label() { <Icon name={icons.ellipsis}/> }
    <menus.MenuItem on.click={on.answer()}>"Answer this"</menus.MenuItem>
    if body.may_edit {
      <menus.MenuItem on.click={on.reword()}>"Edit"</menus.MenuItem>
    }
    if body.may_report {
      <menus.MenuItem on.click={on.report()}>"Report a spoiler"</menus.MenuItem>
    }
    if body.may_remove {
      <menus.MenuItem on.click={remove()}>"Remove"</menus.MenuItem>
    }
    if body.may_remove_all {
      <menus.MenuItem on.click={remove_all()}>"Remove all their comments"</menus.MenuItem>
    }
  </menus.Menu>
}

// For a thread that's closed, where an author can't be shown their comments to choose from.
pub view RemoveOwnButton(thread_id: Text) {
  live has_own = Server.comments.has_own(thread_id)

  action remove() {
    skip if running

    if await dialog.confirm(
      "Remove all your comments from this conversation?",
      detail: "Other people's comments will stay. This can't be undone.",
      accept: "Remove them",
      is_destructive: true,
    ) {
      await Server.comments.remove_own(thread_id)
    }
  }

  if @has_own == true {
    <button class="small" on.click={remove()}>
      <Icon name={icons.trash_2}/>"Remove my comments"
    </button>
  }
}

// It stays open after a save if its author has typed since, or chosen Edit again.
view CommentEditor(comment: Comment, sender: late_calls.sender, on.close) {
  var draft = Draft.of(comment.text)

  <WatchedForm
    edits={edit @draft}
    key={comment.id}
    sender={sender}
    on.submit={
      sent = sender.stamp()
      await Server.comments.update(comment.thread_id, comment.id, form)
      if not sender.has_moved_on(sent) { on.close() }
    }
  >
    <div>
      <textarea aria-label="Your comment" value={edit @draft} required autofocus></textarea>
    </div>
    <div class="row">
      <button class="primary small">"Save"</button>
      <button class="small" type="button" on.click={on.close()}>"Cancel"</button>
    </div>
  </WatchedForm>
}
