// The frame around every screen that needs an account.
import avatar { Avatar }
import icons { Icon }
import router
import ../../src/account
import ../../src/flags
import ../../src/world
import ./flag_list { flagged_sessions }
import ./layout { Layout }

pub view Shell(children: view()) in Layout {
  live name = await Server.account.my_name()
  live is_staff = await Server.account.is_staff()
  live is_admin = await Server.account.is_admin()
  live setting = await Server.world.setting()
  live flags = await Server.flags.all()
  live to_mend = flagged_sessions(@flags.filter(flag => flag.is_mine)).size

  // Shows what everyone else does as it happens.
  task live { await Server.follow_changes() }

  <div class="shell">
    <header>
      <a class="brand" href="/"><Icon name={icons.dices}/>{@setting.world.name}</a>
      <nav aria-label="Main">
        <NavLink href="/" section="" icon={icons.scroll_text} label="Board"/>
        <NavLink href="/characters" section="characters" icon={icons.swords} label="Characters"/>
        <NavLink href="/flags" section="flags" icon={icons.flag} label="Flags" count={@to_mend}/>
        if @is_staff {
          <NavLink href="/people" section="people" icon={icons.users} label="People"/>
        }
        if @is_admin {
          <NavLink href="/world" section="world" icon={icons.globe} label="World"/>
        }
      </nav>
      <a class="account" href="/account" aria-label="Your account">
        <Avatar name={@name}/>
        <span class="wide-only">{@name}</span>
      </a>
    </header>
    <main class="flow">children()</main>
  </div>
}

// `section` is the first part of each address that the link stands for.
view NavLink(href: Href, section: Str, icon: icons.Drawing, label: Str, count: Int = 0) {
  live is_current = (router.segments().first() else "") == section

  <a href={href} aria-current={if @is_current { "page" }}>
    <Icon name={icon}/>
    {label}
    if count > 0 { <span class="nav-count">"{count}"</span> }
  </a>
}
