// The header and navigation, which offer each person only the screens that they may use.
import icons { Icon }
import messages
import router
import widgets/menus
import ../../src/access { Rights }
import ../../src/account
import ../../src/inbox
import ./layout { Brand, Languages, Layout }

pub view Shell(children: view()) in Layout {
  live me = await Server.account.me()
  live waiting_count = await Server.inbox.waiting_count()

  // This keeps every screen up to date with what the other families do.
  task live { await Server.follow_changes() }

  <div class="shell">
    <header>
      <Brand/>
      <Navigation rights={@me.rights} waiting_count={@waiting_count}/>
      <div class="row">
        if @me.name is some(name) {
          <AccountMenu name={name} may_coordinate={@me.rights.may_coordinate}/>
        } else {
          <a class="button" href="/sign-in">{say(:sign_in)}</a>
        }
      </div>
    </header>
    <main class="flow">
      if @me.name is not none and not @me.rights.may_farm {
        <p class="alert">{say(:waiting)}</p>
      }
      children()
      <Languages/>
    </main>
  </div>
}

view Navigation(rights: Rights, waiting_count: Int) {
  <nav>
    <a href="/" aria-current={current("")}><Icon name={icons.mountain}/>{say(:overview)}</a>
    if rights.may_farm {
      <a href="/suggestions" aria-current={current("suggestions")}>
        <Icon name={icons.lightbulb}/>{say(:suggestions)}
      </a>
      <a href="/fields" aria-current={current("fields")}>
        <Icon name={icons.sprout}/>{say(:fields)}
      </a>
      <a href="/seed" aria-current={current("seed")}>
        <Icon name={icons.hand_heart}/>
        {say(:seed)} if waiting_count > 0 { <span class="count">"{waiting_count}"</span> }
      </a>
    }
    <a href="/varieties" aria-current={current("varieties")}>
      <Icon name={icons.book_open}/>{say(:varieties)}
    </a>
    if rights.may_coordinate {
      <a href="/zones" aria-current={current("zones")}><Icon name={icons.layers}/>{say(:zones)}</a>
    }
  </nav>
}

fn current(section: Str) -> Literal? {
  if (router.segments().first() else "") == section { "page" } else { none }
}

view AccountMenu(name: Str, may_coordinate: Bool) {
  <menus.Menu class="ghost" aria-label={say(:menu)}>
    view label() {
      <Icon name={icons.circle_user_round}/>
      <span class="wide-only name">{name}</span>
    }
    <menus.MenuLink href="/account">{say(:account)}</menus.MenuLink>
    if may_coordinate {
      <menus.MenuLink href="/people">{say(:people)}</menus.MenuLink>
    }
    <menus.MenuItem on.click={Server.sign_out("/")}>{say(:sign_out)}</menus.MenuItem>
  </menus.Menu>
}

table Say     | text: Literal? {
  overview    | `Risk`
  fields      | `Fields`
  varieties   | `Varieties`
  zones       | `Zones`
  seed        | `Seed`
  suggestions | `Suggestions`
  people      | `People`
  menu        | `Account menu`
  account     | `Your account`
  sign_in     | `Sign in`
  sign_out    | `Sign out`
  waiting     | `You're signed in as a visitor. If your family farms here, ask a coordinator to let you in.`
}

Say is translated
