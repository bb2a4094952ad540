// The first screen, which lists the user's memoirs.
import ../../src/memoirs
import ./layout { Field, Layout }

view Home() at "/" in Layout {
  live mine = await Server.memoirs.mine()

  <header>
    <h1>"Your memoirs"</h1>
    <button on.click={Server.sign_out("/")}>"Sign out"</button>
  </header>
  <ul class="list">
    for memoir in @mine { <li>{memoir.cover.title}</li> }
  </ul>
  <form on.submit={_ = await Server.memoirs.start(form)}>
    <Field label="Title" name="title" required/>
    <Field label="Client's name" name="client_name" required/>
    <Field label="Client's email" name="client_email" type="email" required/>
    <button class="primary">"Start"</button>
  </form>
}
