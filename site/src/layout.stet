// The frames that go around the screens.
import avatar { Avatar }
import icons { Icon }
import notices { Notices }
import router
import widgets/dialog
import widgets/menus
import widgets/toasts
import ../../src/account
import ../../src/board
import ../../src/clock
import ./server_time { TimeKeeper }
import ./sign_in { SignInAgain }

// Goes around every screen.
pub view Layout(children: view()) {
  <title>"Procession Board"</title>
  if Server.session_ended { <SignInAgain/> }

  // An invisible screen keeps its typing and its scroll position.
  <div class.signed-out={Server.session_ended}>children()</div>
  <OutOfDate/>
  <dialog.ConfirmDialog/>

  // The last title wins, and the screen's may be private.
  if Server.session_ended { <title>"Sign in again"</title> }
}

// Unlike Stet's own notice, this can't be dismissed, so it stays for as long as it's true.
view OutOfDate() {
  <Notices status class="out-of-date">
    view show(notice) {
      if notice.kind is :out_of_date | :saved_but_out_of_date {
        {notice.text}
        for offered in notice.choices if offered.choice is not :dismiss key offered.choice {
          <notices.Button notice={notice} choice={offered.choice}>{offered.label}</notices.Button>
        }
      }
    }
  </Notices>
}

// Goes around the screens that need no account.
pub view VisitorLayout(children: view()) in Layout {
  <main class="flow narrow">children()</main>
}

// Goes around the screens that need an account, but aren't about one procession.
pub view HomeLayout(children: view()) in Layout {
  live name = await Server.account.my_name()
  live is_coordinator = await Server.account.is_staff()

  <Shell title="Procession Board" user_name={@name}>
    view links() {
      <NavLink to="/"><Icon name={icons.flag}/>"Processions"</NavLink>
      if @is_coordinator {
        <NavLink to="/people"><Icon name={icons.users}/>"People"</NavLink>
      }
    }
    <main class="flow home">children()</main>
  </Shell>
}

pub view ProcessionLayout(id: Text, children: view()) at "/processions/{id}" in Layout {
  live name = await Server.account.my_name()
  live current = await Server.board.get(id)
  live heard = await Server.clock.now()

  <title>{@current.summary.settings.name}</title>
  <TimeKeeper heard={@heard}/>
  <Shell title={@current.summary.settings.name} user_name={@name}>
    view links() {
      <NavLink to="/processions/{id}"><Icon name={icons.route}/>"Board"</NavLink>
      if @current.troupes.any(troupe => troupe.is_mine) {
        <NavLink to="/processions/{id}/marshal"><Icon name={icons.map_pin}/>"Check in"</NavLink>
      }
      <NavLink to="/processions/{id}/temple">
        <Icon name={icons.landmark}/>
        if @current.stops.any(stop => stop.is_mine) { "My temple" } else { "Temples" }
      </NavLink>
      <NavLink to="/processions/{id}/log"><Icon name={icons.history}/>"Log"</NavLink>
      if @current.may_coordinate {
        <NavLink to="/processions/{id}/plan"><Icon name={icons.list_ordered}/>"Plan"</NavLink>
      }
    }
    <main class="flow">children()</main>
  </Shell>
}

view Shell(title: Str, user_name: Str, links: view(), children: view()) {
  // Shows what everyone else does, as they do it.
  task live { await Server.follow_changes() }

  <div class="shell">
    <header>
      <a class="brand" href="/"><img src="/lantern.svg" alt=""/><span>{title}</span></a>
      <nav>links()</nav>
      <div class="row">
        <menus.Menu class="ghost icon" aria-label="Signed in as {user_name}">
          view label() { <Avatar name={user_name}/> }
          <menus.MenuLink href="/">"All processions"</menus.MenuLink>
          <menus.MenuLink href="/account">"Your account"</menus.MenuLink>
          <menus.MenuItem on.click={Server.sign_out("/")}>"Sign out"</menus.MenuItem>
        </menus.Menu>
      </div>
    </header>
    children()
    <toasts.ToastList/>
  </div>
}

view NavLink(to: Href, children: view()) {
  <a href={to} aria-current={if "/{router.segments().join("/")}" == "{to}" { "page" }}>
    children()
  </a>
}
