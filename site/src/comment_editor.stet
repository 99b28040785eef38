// The form that takes a comment's place while its author edits it.
import editing { Draft }
import ../../src/comments { CommentVersion }
import ./late_calls { WatchedForm }

// It stays open after a save if its author has typed since, or chosen Edit again.
pub view CommentEditor(comment: CommentVersion, sender: late_calls.sender, on.close) {
  var draft = Draft.of(comment.text)

  <WatchedForm
    edits={edit @draft}
    key={comment.id}
    sender={sender}
    on.submit={
      sent = sender.stamp()
      await Server.comments.update(comment.thread_id, comment.id, form)
      if not sender.has_moved_on(sent) { on.close() }
    }
  >
    <div>
      <textarea aria-label="Your comment" value={edit @draft} required autofocus></textarea>
    </div>
    <div class="row">
      <button class="primary small">"Save"</button>
      <button class="small" type="button" on.click={on.close()}>"Cancel"</button>
    </div>
  </WatchedForm>
}
