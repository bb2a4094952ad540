// The first screen, which lists the user's memoirs and invitations, and lets them start one.
import icons { Icon }
import router
import widgets/dialog
import ../../src/invitations { Invitation }
import ../../src/memoirs { Listed }
import ../../src/saved/persons { Role }
import ./layout { Field, FormButtons, MemberLayout }

view Home() at "/" in MemberLayout {
  live mine = await Server.memoirs.mine()
  live invited_to = await Server.invitations.mine()
  var is_starting = false

  <title>"Your memoirs"</title>
  <header>
    <h1>"Your memoirs"</h1>
    <button on.click={@is_starting = true}><Icon name={icons.plus}/>"Start a memoir"</button>
  </header>
  for invitation in @invited_to { <InvitationCard invitation={invitation}/> }
  if @mine.is_empty() and @invited_to.is_empty() {
    <p class="empty">
      "There's nothing here yet. When you're invited to read a memoir, it will appear on this page. If you're a writer, start one for your client."
    </p>
  }
  <div class="shelf">
    for memoir in @mine { <BookCover memoir={memoir}/> }
  </div>
  if @is_starting { <StartDialog on.close={@is_starting = false}/> }
}

fn address(memoir_id: Str, role: Role) -> Href {
  if role is :relative { "/reading/{memoir_id}" } else { "/memoirs/{memoir_id}" }
}

view InvitationCard(invitation: Invitation) {
  live cover = invitation.cover

  fn accept() {
    await Server.invitations.accept(invitation.memoir_id)
    router.push(address(invitation.memoir_id, invitation.role))
  }

  fn decline() {
    detail = "{@cover.writer} will see that you've declined, and can invite you again."
    if await dialog.confirm("Decline this invitation?", detail, accept: "Yes, decline") {
      await Server.invitations.decline(invitation.memoir_id)
    }
  }

  <article class="card stack">
    <p class="eyebrow">"You're invited"</p>
    <h2>{@cover.title}</h2>
    if invitation.role is :client {
      <p>"{@cover.writer} is writing your life story, and invites you to read it."</p>
    } else {
      <p>"You're in {@cover.client}'s memoir. Please check what it says about you."</p>
    }
    <div class="row">
      <button
        class="primary"
        aria-label="Accept the invitation to {@cover.title}"
        on.click={await accept()}
      >
        "Accept"
      </button>
      <button
        class="ghost"
        aria-label="Decline the invitation to {@cover.title}"
        on.click={await decline()}
      >
        "Decline"
      </button>
    </div>
  </article>
}

view BookCover(memoir: Listed) {
  <a class="cover" href={address(memoir.id, memoir.role)}>
    <h2>{memoir.cover.title}</h2>
    <p>{memoir.cover.client}</p>
    <small>
      match memoir.role {
        :writer => "You're the writer"
        :client => "It's your story"
        :relative => "You're in it"
      }
    </small>
  </a>
}

view StartDialog(on.close) {
  <dialog.Dialog aria-label="Start a memoir" on.close={on.close()}>
    <form
      on.submit={
        id = await Server.memoirs.start(form)
        router.push("/memoirs/{id}")
      }
    >
      <h2>"Start a memoir"</h2>
      <Field label="Title" name="title" required autofocus autocomplete="off"/>
      <Field label="Client's name" name="client_name" required autocomplete="off"/>
      <Field
        label="Client's email"
        hint="We'll invite them now. They'll be able to read everything that you write."
        name="client_email"
        type="email"
        required
        autocomplete="off"
      />
      <FormButtons submit="Start" on.cancel={on.close()}/>
    </form>
  </dialog.Dialog>
}
