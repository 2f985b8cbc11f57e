// The frame around every screen that needs an account.
import avatar { Avatar }
import icons { Icon }
import router
import widgets/menus
import ../../src/account
import ../../src/flags
import ../../src/plan
import ../../src/world
import ./layout { Layout }

pub view Shell(children: view()) in Layout {
  live name = await Server.account.my_name()
  live is_staff = await Server.account.is_staff()
  live is_admin = await Server.account.is_admin()
  live setting = await Server.world.setting()
  live flags = await Server.flags.all()
  live moves = await Server.plan.moves()
  live flagged = @flags.filter(flag => flag.is_mine).map(flag => flag.session.session_id)
  live planned = @moves.filter(move => move.is_mine).map(move => move.session_id)
  live to_mend = Set.of(@flagged + @planned).size

  // Shows what everyone else does as it happens.
  task live { await Server.follow_changes() }

  <div class="shell">
    <header class="dark">
      <a class="brand" href="/">
        <Icon name={icons.dices}/>
        <span class="clipped">{@setting.world.name}</span>
      </a>
      <nav aria-label="Main">
        <NavLink href="/" section="" icon={icons.scroll_text} label="Board"/>
        <NavLink href="/timeline" section="timeline" icon={icons.chart_gantt} label="Timeline"/>
        <NavLink href="/characters" section="characters" icon={icons.swords} label="Characters"/>
        <NavLink href="/chronicle" section="chronicle" icon={icons.book_open} label="Chronicle"/>
        <NavLink href="/flags" section="flags" icon={icons.flag} label="Flags" count={@to_mend}/>
      </nav>
      <div class="row end">
        <AccountMenu name={@name} is_staff={@is_staff} is_admin={@is_admin}/>
      </div>
    </header>
    <main class="flow">children()</main>
  </div>
}

// `section` is the first part of each address that the link stands for.
view NavLink(href: Href, section: Str, icon: icons.Drawing, label: Str, count: Int = 0) {
  live is_current = (router.segments().first() else "") == section

  <a href={href} aria-current={if @is_current { "page" }}>
    <Icon name={icon}/>
    {label}
    if count > 0 { <span class="nav-count">"{count}"</span> }
  </a>
}

view AccountMenu(name: Str, is_staff: Bool, is_admin: Bool) {
  <menus.Menu class="ghost" aria-label="Your account">
    view label() {
      <Avatar name={name}/>
      <span class="account-name clipped">{name}</span>
      <Icon name={icons.chevron_down}/>
    }
    <menus.MenuLink href="/account">"Name and password"</menus.MenuLink>
    if is_staff { <menus.MenuLink href="/people">"People"</menus.MenuLink> }
    if is_admin { <menus.MenuLink href="/world">"The world"</menus.MenuLink> }
    // This waits for unfinished saves itself, and holds even if the tab is closed meanwhile.
    <menus.MenuItem on.click={Server.sign_out("/")}>"Sign out"</menus.MenuItem>
  </menus.Menu>
}
