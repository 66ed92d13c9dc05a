// The frame around every screen that needs an account.
import avatar { Avatar }
import icons { Icon }
import router
import widgets/dialog
import widgets/menus
import widgets/toasts
import ../../src/account { Me }
import ./layout { Layout, app_name }

pub view Shell(children: view()) in Layout {
  live me = await Server.account.me()

  // This keeps every screen up to date with what the neighbors do.
  task live { await Server.follow_changes() }

  <div class="shell">
    <header>
      <a class="brand" href="/"><Icon name={icons.fence}/>{app_name}</a>
      <nav aria-label="Main">
        if @me.is_resident {
          <NavLink href="/" section="" icon={icons.house} label="Our street"/>
          <NavLink href="/jobs" section="jobs" icon={icons.clipboard_list} label="Our jobs"/>
          <NavLink href="/bills" section="bills" icon={icons.receipt} label="Bills"/>
        }
        if @me.is_helper {
          <NavLink href="/work" section="work" icon={icons.hammer} label="Find work"/>
          <NavLink
            href="/schedule"
            section="schedule"
            icon={icons.calendar_days}
            label="My visits"
          />
        }
      </nav>
      <div class="row"><Bell count={@me.new_updates}/><AccountMenu me={@me}/></div>
    </header>
    <main class="flow">children()</main>
  </div>
  <dialog.ConfirmDialog/>
  <toasts.ToastList/>
}

// `section` is the first part of the paths for which this link is the current one.
view NavLink(section: Str, icon: icons.Drawing, label: Str, ...a) {
  <a aria-current={if (router.segments().first() else "") == section { "page" }} ...>
    <Icon name={icon}/>
    {label}
  </a>
}

view Bell(count: Int) {
  <a class="button ghost icon bell" href="/updates" aria-label="Updates, {count} new">
    <Icon name={icons.bell}/>
    if count > 0 { <b>"{count}"</b> }
  </a>
}

view AccountMenu(me: Me) {
  <menus.Menu aria-label="Your menu" class="ghost icon">
    view label() { <Avatar name={me.name}/> }
    <menus.MenuLink href="/household">
      if me.is_resident { "Household" } else { "Join your street" }
    </menus.MenuLink>
    <menus.MenuLink href="/helper">
      if me.is_helper { "Helper profile" } else { "Become a helper" }
    </menus.MenuLink>
    <menus.MenuLink href="/account">"Account"</menus.MenuLink>
    if me.is_staff { <menus.MenuLink href="/people">"People"</menus.MenuLink> }
    <menus.MenuItem on.click={Server.sign_out("/")}>"Sign out"</menus.MenuItem>
  </menus.Menu>
}
