// How a reader reports a comment as a spoiler, and follows what comes of it.
import widgets/toasts
import ../../share/patch { Patch }
import ../../src/comments { Post }
import ../../src/reports { Outcome, Sent }
import ./late_calls { WatchedForm }
import ./talk

pub view ReportForm(post: Post?, patch: Patch, whole: Patch, chat: talk.talk) {
  live area = chat.chosen else patch

  // The comment may be removed meanwhile, or held by another's report.
  task give_up {
    run while post?.body is not some(:readable(_))

    chat.cancel()
  }

  some(Post { author, body: :readable(body), .. }) = post else return

  <WatchedForm
    class="card report-form"
    aria-label="Report a spoiler"
    sender={chat.chooser}
    on.submit={
      sent = chat.chooser.stamp()
      await Server.reports.send(body.comment.thread_id, body.comment.id, @area, form)
      toasts.show("Thank you. The comment is held until the artist decides.", kind: :success)
      chat.end_choice(sent)
    }
  >
    <h3>"Report " <bdi>{author}</bdi> "'s comment"</h3>
    <blockquote>{body.comment.text}</blockquote>
    <div class="row">
      <strong role="status">
        if @area == patch {
          "Drag on the grid, beyond the outline"
        } else {
          "Gives away {@area.phrase()}"
        }
      </strong>
      <button type="button" class="small end" on.click={chat.choose(whole)}>"Whole picture"</button>
    </div>
    <label>
      "Note for the artist (optional)"
      <textarea name="note" rows="2"></textarea>
    </label>
    <small class="muted">
      "Only the artist sees your name and your note, of up to 300 characters."
    </small>
    <footer>
      <button type="button" on.click={chat.visit(body.comment.thread_id)}>"Cancel"</button>
      <button class="primary" disabled={@area == patch}>"Send report"</button>
    </footer>
  </WatchedForm>
}

// These never show a comment's words, so they stay when its thread closes or goes.
pub view OwnReports(sent: [Sent], chat: talk.talk) {
  if sent.is_empty() { return }
  <h2>"Your reports"</h2>
  <ul class="list own-reports">
    for report in sent {
      <li>
        <div>
          <strong>{report.area.label()}</strong>
          if chat.all.first_where(it => it.id == report.thread_id) is some(outline) {
            <small>"Conversation {chat.letter_of(outline)}"</small>
          }
          if not report.note.is_blank() { <p class="note">{report.note}</p> }
        </div>
        <span class="badge" class.warning={report.outcome is none}>{status(report.outcome)}</span>
        if report.outcome is none {
          <button
            class="small"
            aria-label="Withdraw your report of {report.area.phrase()}"
            on.click={await Server.reports.withdraw(report.thread_id, report.comment_id, report.id)}
          >
            "Withdraw"
          </button>
        }
      </li>
    }
  </ul>
}

table status(outcome: Outcome?) -> Str {
  none             => "Waiting"
  some(:widened)   => "Widened"
  some(:removed)   => "Removed"
  some(:dismissed) => "Dismissed"
}
