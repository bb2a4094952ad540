// The staff's list of accounts. For anyone else the query is refused, and they get the error page.
import ../../src/account
import ../../src/people { ListedAccount }
import ../../src/roles { Role }
import ./layout { Field, MemberLayout }

view PeopleScreen() at "/people" in MemberLayout {
  live everyone = await Server.people.list()
  live is_admin = await Server.account.is_admin()

  <title>"People"</title>
  <nav><a href="/account">"Back"</a></nav>
  <h1>"People"</h1>
  <ul class="list">
    for listed in @everyone { <AccountRow listed={listed} is_admin={@is_admin}/> }
  </ul>
  <h2>"Invite someone"</h2>
  <form
    class="card"
    on.submit={
      await Server.people.invite(form)
      form.reset()
    }
  >
    <Field label="Their name" name="name" required autocomplete="off"/>
    <Field label="Their email" name="email" type="email" required autocomplete="off"/>
    <label>
      "Their role"
      <select name="role">
        for role in Role.all.filter(it => @is_admin or it is :member) key role {
          <option value={role}>{role.name}</option>
        }
      </select>
    </label>
    if @is_admin {
      <p class="muted">"An admin can demote or disable any other admin, including you."</p>
    }
    <button class="primary">"Invite"</button>
  </form>
}

view AccountRow(listed: ListedAccount, is_admin: Bool) {
  <li tabindex="-1">
    <div>
      "{listed.name} ({listed.email})"
      <small>
        {listed.role.name}
        if listed.is_invited { ", invited" }
      </small>
    </div>
    if listed.may_change {
      for role in Role.all.filter(it => is_admin and it != listed.role) key role {
        <button
          aria-label="Make {listed.email} {role.name}"
          on.click={await Server.people.set_role(listed.id, role)}
        >
          "Make {role.name}"
        </button>
      }
      verb = if listed.is_disabled { "Enable" } else { "Disable" }
      <button
        aria-label="{verb} {listed.email}"
        on.click={await Server.people.set_disabled(listed.id, not listed.is_disabled)}
      >
        {verb}
      </button>
      if listed.is_invited {
        <button
          aria-label="Delete {listed.email}"
          on.click={await Server.people.withdraw(listed.id)}
        >
          "Delete"
        </button>
      }
    }
  </li>
}
