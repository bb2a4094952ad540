// The first screen, which lists the user's memoirs.
import ../../src/memoirs
import ./layout { Field, Layout }

view Home() at "/" in Layout {
  live mine = await Server.memoirs.mine()

  <header>
    <h1>"Your memoirs"</h1>
    <button on.click={Server.sign_out("/")}>"Sign out"</button>
  </header>
  <ul class="list">
    for memoir in @mine { <li>{memoir.title}</li> }
  </ul>
  <form on.submit={await Server.memoirs.start(form)}>
    <Field label="Title" name="title" required/>
    <button class="primary">"Start"</button>
  </form>
}
