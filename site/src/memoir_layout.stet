// Goes around the screens where the writer and the client work on a memoir.
import drafts
import icons { Icon }
import router
import ../../src/account
import ../../src/memoirs
import ./layout { Frame, Layout }

pub view MemoirLayout(memoir_id: Text, children: view()) at "/memoirs/{memoir_id}" in Layout {
  live name = await Server.account.my_name()
  live memoir = await Server.memoirs.one(memoir_id)
  live section: Text = router.segments().get(2) else ""

  <title>{@memoir.cover.title}</title>
  <Frame name={@name}>
    view navigation() {
      <nav>
        <a href="/memoirs/{memoir_id}" aria-current={if @section == "" { "page" }}>
          <Icon name={icons.list_checks}/>"Overview"
        </a>
        <a href="/memoirs/{memoir_id}/family" aria-current={if @section == "family" { "page" }}>
          <Icon name={icons.users}/>"Family"
        </a>
        <a href="/memoirs/{memoir_id}/book" aria-current={if @section == "book" { "page" }}>
          <Icon name={icons.book_open}/>"Book"
        </a>
      </nav>
    }
    <main class="flow">
      children()
      <div class="screen-only unsaved"><drafts.UnsavedDrafts/></div>
    </main>
  </Frame>
}
