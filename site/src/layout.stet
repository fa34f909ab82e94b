// What goes around the screens.
import avatar { Avatar }
import icons { Icon }
import locale
import router
import time
import widgets/dialog
import widgets/toasts
import widgets/tooltips
import ../../share/days
import ../../share/direction { isolated }
import ../../src/account
import ./sign_in { SignInAgain }

// Goes around every screen, including those for signing in.
pub view Layout(children: view()) {
  <title>"When the Rate Was Wrong"</title>
  if Server.session_ended { <SignInAgain/> }

  // An invisible screen keeps its typing and its scroll position.
  <div class.signed-out={Server.session_ended}>children()</div>

  // The last title wins, and the screen's may be private.
  if Server.session_ended { <title>"Sign in again"</title> }
}

// Goes around the screens that are only for visitors, such as the one for a forgotten password.
pub view Doorway(children: view()) in Layout { <main class="flow narrow">children()</main> }

// Goes around the screens that need an account.
pub view Shell(children: view()) in Layout {
  live me = await Server.account.me()

  task live { await Server.follow_changes() }

  // A new day can make a calculator wrong, though nobody has saved anything.
  task refresh_daily {
    var day = office_day()
    loop {
      await sleep(1m)
      if office_day() != day { Server.refresh() }
      day = office_day()
    }
  }

  <div class="shell side">
    <header>
      <a class="brand" href="/"><Icon name={icons.scale}/>"When the Rate Was Wrong"</a>
      <nav>
        <NavLink to="/" section=""><Icon name={icons.gauge}/>"Overview"</NavLink>
        <NavLink to="/stretches" section="stretches">
          <Icon name={icons.calendar_x}/>"Stretches"
        </NavLink>
        <NavLink to="/cases" section="cases"><Icon name={icons.file_search}/>"Cases"</NavLink>
        <NavLink to="/rates" section="rates"><Icon name={icons.percent}/>"Rates"</NavLink>
        <NavLink to="/calculators" section="calculators">
          <Icon name={icons.calculator}/>"Calculators"
        </NavLink>
        <NavLink to="/journal" section="journal"><Icon name={icons.scroll_text}/>"Journal"</NavLink>
        if @me.allowed.has(:manage_people) {
          <NavLink to="/people" section="people"><Icon name={icons.users}/>"People"</NavLink>
        }
      </nav>
      <div class="row whoami">
        <a href="/account" aria-label="Your account">
          <Avatar name={@me.name}/>
          <span class="wide-only">{isolated(@me.name)}<small>{@me.role.name}</small></span>
        </a>
        <button class="ghost icon" aria-label="Sign out" on.click={Server.sign_out("/")}>
          <Icon name={icons.log_out}/>
        </button>
      </div>
    </header>
    <main class="flow">children()</main>
  </div>
  <dialog.ConfirmDialog/>
  <toasts.ToastList/>
  <tooltips.Tooltips/>
}

fn office_day() -> time.Date? { locale.local_date(Clock.now(), days.office_zone) }

// `section` is the first part of the addresses at which the link is marked as the current one.
view NavLink(to: Href, section: Str, children: view()) {
  <a href={to} aria-current={if (router.segments().first() else "") == section { "page" }}>
    children()
  </a>
}
