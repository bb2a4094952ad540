// A relative's one screen: the passages about them, and their own replies.
import calls
import drafts
import icons { Icon }
import ../../src/access { Cover }
import ../../src/reading { Excerpt }
import ../../src/saved/wording { Verdict }
import ./layout { MemberLayout }
import ./reply_parts { ChangeRequestForm, ChangesSince, request_draft }

view ReadingScreen(memoir_id: Text) at "/reading/{memoir_id}" in MemberLayout {
  live mine = await Server.reading.mine(memoir_id)
  live cover = @mine.cover
  live total = @mine.excerpts.size
  live answered = @mine.excerpts.count(excerpt => excerpt.answer is not :awaited)

  <title>{@cover.title}</title>
  <div class="stack">
    <hgroup>
      <p class="eyebrow">{@cover.title}</p>
      <h1>"You're in {@cover.client}'s memoir"</h1>
    </hgroup>
    // These words never vary, since a change in them could give away what's hidden.
    <p class="muted">
      "A passage needs your agreement for as long as it's on this page, and you can change your mind. "
      "{@cover.client} and the writer, {@cover.writer}, choose what's on this page, and a passage that leaves it may be printed without your agreement. "
      "Only they see your replies."
    </p>
  </div>
  if @total == 0 {
    <p class="empty">"There's nothing for you to read just now."</p>
  } else {
    <label style.max-width="none">
      <span role="status">
        "You've replied to {@answered} of {@total}."
        if @answered == @total { " Thank you!" }
      </span>
      <progress value="{@answered}" max="{@total}"></progress>
    </label>
    if next_unanswered(@mine.excerpts, -1) is some(id) {
      <div>
        <button class="primary" on.click={go_to(id)}>
          <Icon name={icons.arrow_down}/>"Next unanswered passage"
        </button>
      </div>
    }
  }
  for i, excerpt in @mine.excerpts {
    <ExcerptCard
      memoir_id={memoir_id}
      cover={@cover}
      number="{i + 1}"
      excerpt={excerpt}
      next_id={next_unanswered(@mine.excerpts, i)}
    />
  }
  <small class="muted">
    "A passage leaves this page when it's reworded, and may not come back."
  </small>
}

// The id of the first after this position, or else the first before it.
fn next_unanswered(excerpts: [Excerpt], after: Int) -> Text? {
  later = excerpts[after + 1..].first_where(it => it.answer is :awaited)
  (later else try excerpts[..max(after, 0)].first_where(it => it.answer is :awaited)).id
}

fn go_to(id: Str) {
  Window.focus("passage-{id}")
  Window.scroll_to("passage-{id}")
}

// `number` is its place on this screen, since its place in the book would show how much is hidden.
view ExcerptCard(memoir_id: Text, cover: Cover, number: Str, excerpt: Excerpt, next_id: Text?) {
  live decision = calls.deciding_on(excerpt)
  var is_asking = drafts.exists(request_draft(excerpt.id))

  fn answer(verdict: Verdict) {
    await Server.reading.answer(memoir_id, @decision.seen, verdict)
  }

  <article id="passage-{excerpt.id}" class="card stack" aria-label="Passage {number}" tabindex="-1">
    <p class="wording">{excerpt.text}</p>
    <ChangesSince reply={excerpt.last_reply} text={excerpt.text}/>
    <OwnReply excerpt={excerpt}/>
    if @is_asking {
      <ChangeRequestForm
        passage_id={excerpt.id}
        hint="Only {cover.client} and {cover.writer} will read this."
        on.request={await answer(:wants_change(value))}
        on.close={@is_asking = false}
      />
    } else {
      <div class="row">
        if excerpt.answer is not :agreed {
          <button
            class.primary={excerpt.answer is :awaited}
            aria-label="I agree to passage {number}"
            on.click={await answer(:agreed)}
          >
            <Icon name={icons.check}/>"I agree"
          </button>
        }
        <button aria-label="Ask for a change to passage {number}" on.click={@is_asking = true}>
          "Ask for a change"
        </button>
        if next_id is some(id) {
          <button
            class="small ghost end"
            aria-label="Next unanswered after passage {number}"
            on.click={go_to(id)}
          >
            "Next unanswered"
          </button>
        }
      </div>
    }
  </article>
}

view OwnReply(excerpt: Excerpt) {
  reply = excerpt.last_reply else return

  match excerpt.answer {
    :agreed => <p class="status success">"You agreed to this."</p>
    :wants_change => <p class="status danger">"You asked for a change."</p>
    :awaited => <p class="status warning">"This has been reworded. Please read it again."</p>
  }
  if reply.verdict is :wants_change(note) {
    <blockquote class="note">"You wrote: {note}"</blockquote>
  }
}
