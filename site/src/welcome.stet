// What a visitor sees: what the site is for, and the form to sign in.
import icons { Icon }
import ./sign_in { SignInForm }

pub view Welcome() {
  <main>
    <div class="stack">
      <p class="eyebrow">"Am I in Your Memoir"</p>
      <p class="headline">"One life story, checked with the family."</p>
      <ol>
        <li>
          <Icon name={icons.feather}/>
          <p>
            <strong>"The writer"</strong>
            " sets it down in passages, and tags the relatives in each."
          </p>
        </li>
        <li>
          <Icon name={icons.send}/>
          <p>
            <strong>"The client"</strong>" reads it all, and chooses what to release for checking."
          </p>
        </li>
        <li>
          <Icon name={icons.heart_handshake}/>
          <p>
            <strong>"Each relative"</strong>
            " reads only the passages that the writer and the client put on their page. A passage needs their agreement for as long as it's there."
          </p>
        </li>
      </ol>
      <p class="muted">"Were you invited? Create an account with the address that we wrote to."</p>
    </div>
    <SignInForm/>
  </main>
}
