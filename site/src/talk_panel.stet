// The panel beside a puzzle. It lists the threads, shows one, or starts one.
import icons { Icon }
import widgets/toasts
import ../../share/grid { Grid }
import ../../share/outline { Outline }
import ../../share/patch { Patch }
import ../../src/reports { Sent }
import ../../src/solving { Sheet }
import ../../src/threads
import ./closed_thread { ClosedThread, what_is_left }
import ./conversation { Conversation }
import ./held_notice { HeldNotice }
import ./late_calls { WatchedForm }
import ./outlines { tone }
import ./reply_form { ReplyForm }
import ./reporting { OwnReports }
import ./talk
import ./widening { Widener }

pub view TalkPanel(sheet: Sheet, sent: [Sent], chat: talk.talk) {
  live marks = sheet.marks  // These are the saved ones, since only those open anything.

  <aside id="talk" class="stack" tabindex="-1" aria-label="Conversations">
    if chat.current is some(outline) {
      <ThreadHeading outline={outline} marks={@marks} chat={chat}/>
      if sheet.standing == :artist {
        <Widener outline={outline} whole={Patch.all_of(@marks)} chat={chat}/>
      }
      if outline.is_open() {
        <Conversation key={outline.id} outline={outline} whole={Patch.all_of(@marks)} chat={chat}/>
      } else {
        <ClosedThread outline={outline} marks={@marks}/>
      }
    } else if chat.choice is some(:new_thread(area)) {
      <NewThread puzzle_id={sheet.id} area={area} chat={chat}/>
    } else if chat.is_answer_stranded {
      <LeaveButton chat={chat}/>
      <p class="empty" role="alert">
        "The comment that you were answering has been removed, and its conversation has gone."
      </p>
    } else {
      <ThreadList marks={@marks} chat={chat}/>
    }
    // The reply box keeps its words by being drawn in one place, and only hidden for a new comment.
    if chat.is_open or chat.is_answer_stranded {
      <ReplyForm key={chat.thread_id} chat={chat}/>
    }
    <OwnReports sent={sent} chat={chat}/>
  </aside>
}

fn title_of(area: Patch, marks: Grid) -> Text {
  if area == Patch.all_of(marks) { "The whole picture" } else { area.label() }
}

view ThreadList(marks: Grid, chat: talk.talk) {
  <div class="row">
    <h2>"Conversations"</h2>
    <button class="primary end" on.click={chat.begin(:new_thread(none))}>
      <Icon name={icons.square_dashed}/>"New comment"
    </button>
  </div>
  if chat.all.is_empty() {
    <p class="empty">"Nobody has commented yet. Found a clever step? Be the first to say so."</p>
    return
  }
  <div class="row">
    <small class="muted">
      "{chat.all.count(it => it.is_open())} of {chat.all.size} open to you"
    </small>
    <label class="end">
      <input
        type="checkbox"
        role="switch"
        checked={chat.shows_outlines}
        on.change={chat.show_outlines(checked)}
      />
      "Outlines"
    </label>
  </div>
  <ul class="threads">
    for outline in chat.all {
      <li><ThreadButton outline={outline} marks={marks} chat={chat}/></li>
    }
  </ul>
}

view ThreadButton(outline: Outline, marks: Grid, chat: talk.talk) {
  <button
    class="plain thread {tone(outline)}"
    on.click={chat.visit(outline.id)}
    on.pointerenter={chat.point_at(outline.id)}
    on.pointerleave={chat.point_at("")}
    on.focus={chat.point_at(outline.id)}
    on.blur={chat.point_at("")}
  >
    <span class="pin">{chat.letter_of(outline)}</span>
    <span class="row">
      <strong>{title_of(outline.patch, marks)}</strong> if outline.has_news {
        <span class="badge news end">"New"</span>
      }
    </span>
    match outline.preview?.gist {
      some(:words(words)) => <span class="gist">{words}</span>
      some(:held(hold)) => <span class="gist held"><HeldNotice hold={hold}/></span>
      none => <span class="gist">
        <Icon name={icons.lock}/>" {what_is_left(outline.patch, marks)}"
      </span>
    }
    <small class="muted">
      <bdi>{outline.preview?.author else outline.starter}</bdi>
      " · {outline.comment_count.with_noun("comment", "comments")}"
    </small>
    <WidenedNotice outline={outline}/>
  </button>
}

view LeaveButton(chat: talk.talk) {
  <div class="row">
    <button class="ghost small" on.click={chat.leave_thread()}>
      <Icon name={icons.arrow_left}/>"All conversations"
    </button>
  </div>
}

view ThreadHeading(outline: Outline, marks: Grid, chat: talk.talk) {
  <LeaveButton chat={chat}/>
  <h2 class="row {tone(outline)}">
    <span class="pin">{chat.letter_of(outline)}</span><span>{title_of(outline.patch, marks)}</span>
  </h2>
  <WidenedNotice outline={outline}/>
}

view WidenedNotice(outline: Outline) {
  if outline.is_widened {
    <span class="widened muted"><Icon name={icons.expand}/>" Widened by the artist"</span>
  }
}

view NewThread(puzzle_id: Text, area: Patch?, chat: talk.talk) {
  <WatchedForm
    class="card"
    sender={chat.chooser}
    on.submit={
      chosen = area else return
      sent = chat.chooser.stamp()
      id = await Server.threads.start(puzzle_id, chosen, form)
      if not chat.chooser.has_moved_on(sent) { return chat.visit(id) }

      // They've begun another comment meanwhile, so the form stays.
      form.reset()
      toasts.show("Your comment on {chosen.phrase()} is posted.", kind: :success)
    }
  >
    <h2>{area?.label() else "Choose some squares"}</h2>
    <label>
      "Your comment"
      <textarea name="text" rows="4" required></textarea>
    </label>
    <small class="muted">
      "Only people who have solved these squares can read it, so include every square that it gives away."
    </small>
    <footer>
      <button type="button" on.click={chat.cancel()}>"Cancel"</button>
      <button class="primary" disabled={area is none}>"Post"</button>
    </footer>
  </WatchedForm>
}
