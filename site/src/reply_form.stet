// The box under an open thread, for a plain reply or an answer.
import ../../src/comments
import ./talk

// A choice outlasts its comment, so that an answer is never sent as a plain reply unawares.
pub view ReplyForm(chat: talk.talk) {
  <form
    id="reply-form"
    hidden={chat.choice is some(:new_thread(_))}
    key={chat.thread_id}
    on.submit={
      sent = chat.answerer.stamp()
      await Server.comments.reply(chat.thread_id, form, answered_id: chat.answered_id)
      form.reset()
      chat.end_answer(sent)
    }
  >
    if chat.answered_id is some(id) {
      <div class="row answering">
        <strong id="answering" role="status">
          if chat.is_answer_stranded {
            "Answering a removed comment"
          } else {
            <Answering thread_id={chat.thread_id} id={id}/>
          }
        </strong>
        if not chat.is_answer_stranded {
          <button
            type="button"
            class="small end"
            aria-label="Cancel answering"
            on.click={chat.answer(none)}
          >
            "Cancel"
          </button>
        }
      </div>
    }
    <label>
      "Your reply"
      <textarea
        id="reply"
        name="text"
        rows="3"
        placeholder="Keep to the squares in this outline"
        aria-describedby={if chat.answered_id is not none { "answering" }}
        required
      ></textarea>
    </label>
    <footer><button class="primary">"Reply"</button></footer>
  </form>
}

view Answering(thread_id: Text, id: Text) {
  live posts = Server.comments.list(thread_id)

  if @posts is some(posts) {
    "Answering "
    if posts.first_where(it => it.id == id) is some(post) {
      <bdi>{post.author}</bdi>
    } else {
      "a removed comment"
    }
  }
}
