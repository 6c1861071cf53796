// The frame around the screens that need an account.
import avatar { Avatar }
import drafts
import icons { Icon }
import router
import ../../src/account
import ./layout { Layout }

pub view Shell(children: view()) in Layout {
  live me = await Server.account.me()

  // Shows what everyone else has done meanwhile.
  task live { await Server.follow_changes() }

  <div class="shell side">
    <header>
      <a class="brand" href="/"><Icon name={icons.sparkles}/>"Dance Showcase"</a>
      <nav>
        if @me.allowed.has(:see_contest) {
          <NavLink to="/" section=""><Icon name={icons.layout_grid}/>"Divisions"</NavLink>
          <NavLink to="/routines" section="routines"><Icon name={icons.music}/>"Routines"</NavLink>
          <NavLink to="/order" section="order"><Icon name={icons.list_ordered}/>"Order"</NavLink>
          <NavLink to="/results" section="results"><Icon name={icons.trophy}/>"Results"</NavLink>
        }
        if @me.allowed.has(:score) {
          <NavLink to="/scoring" section="scoring">
            <Icon name={icons.clipboard_pen}/>"Scoring"
          </NavLink>
        }
        if @me.allowed.has(:see_ages) {
          <NavLink to="/dancers" section="dancers"><Icon name={icons.users}/>"Dancers"</NavLink>
        }
        if @me.allowed.has(:run_contest) {
          <NavLink to="/contest" section="contest"><Icon name={icons.calendar}/>"Contest"</NavLink>
          <NavLink to="/people" section="people"><Icon name={icons.key_round}/>"People"</NavLink>
        }
      </nav>
      <div class="row me">
        <a href="/account" aria-label="Your account">
          <Avatar name={@me.name}/>
          <span class="wide-only">{@me.name} <small>{@me.role.label}</small></span>
        </a>
        <button
          class="ghost icon"
          aria-label="Sign out"
          data-tip="Sign out"
          on.click={Server.sign_out("/")}
        >
          <Icon name={icons.log_out}/>
        </button>
      </div>
    </header>
    <main class="flow">children() <drafts.UnsavedDrafts/></main>
  </div>
}

// `section` is the first part of the addresses that the link stands for.
view NavLink(to: Href, section: Str, children: view()) {
  live is_current = (router.segments().first() else "") == section

  <a href={to} aria-current={if @is_current { "page" }}>
    children()
  </a>
}
