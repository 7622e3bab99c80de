// The frame around every screen that needs an account.
import avatar { Avatar }
import icons { Icon }
import router
import widgets/menus
import ../../src/account { Me }
import ../../src/yard
import ./layout { Layout, Logo }

pub view Shell(children: view()) in Layout {
  live me = await Server.account.me()
  live to_decide = await Server.yard.to_decide()

  task live { await Server.follow_changes() }

  <div class="shell">
    <header>
      <a class="brand" href="/"><Logo/>"Our Own Fields First"</a>
      <nav>
        <NavLink address="/" icon={icons.layout_grid}>"Board"</NavLink>
        if @me.post is :storekeeper(_) | :head_office {
          <NavLink address="/yard" icon={icons.warehouse}>
            if @me.post is :head_office { "Yards" } else { "My yard" }
            if @to_decide > 0 {
              <span class="count" data-tip="Listings that need a decision">{@to_decide}</span>
            }
          </NavLink>
          <NavLink address="/savings" icon={icons.chart_column}>"Savings"</NavLink>
        }
        if @me.post is :engineer(_) | :dealer(_) {
          <NavLink address="/sent" icon={icons.send}>
            if @me.post is :dealer(_) { "My bids" } else { "My requests" }
          </NavLink>
        }
        if @me.is_admin {
          <NavLink address="/people" icon={icons.users}>"People"</NavLink>
          <NavLink address="/fields" icon={icons.map_pin}>"Fields"</NavLink>
        }
      </nav>
      <menus.Menu class="ghost" aria-label="Account menu">
        view label() {
          <Avatar name={@me.name}/>
          <WhoAmI me={@me}/>
        }
        <menus.MenuLink href="/account">"Your account"</menus.MenuLink>
        <menus.MenuItem on.click={Server.sign_out("/")}>"Sign out"</menus.MenuItem>
      </menus.Menu>
    </header>
    <main class="flow">children()</main>
  </div>
}

view WhoAmI(me: Me) {
  <span class="two-lines">
    <b>{me.name}</b>
    <small>
      {me.post.title()} if not me.workplace.is_empty() { ", {me.workplace}" }
    </small>
  </span>
}

view NavLink(address: Href, icon: icons.Drawing, children: view()) {
  live is_current = "/{router.segments().first() else ""}" == "{address}"

  <a href={address} aria-current={if @is_current { "page" }}>
    <Icon name={icon}/>children()
  </a>
}
