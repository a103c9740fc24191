// The frame around the screens that need an account.
import avatar { Avatar }
import icons { Icon }
import router
import ../../src/account
import ./layout { Brand, Layout }

// The team has its navigation down the side. A shopper needs little more than one screen.
pub view Shell(children: view()) in Layout {
  live me = await Server.account.me()

  // Shows what other people have done meanwhile.
  task live { await Server.follow_changes() }

  <div class="shell" class.side={@me.is_team} class.shopper={not @me.is_team}>
    <header>
      <Brand/>
      if @me.is_team { <TeamNav is_lead={@me.is_lead}/> }
      <div class="row who">
        <a href="/account" aria-label="Your account">
          <Avatar name={@me.name}/>
          <span class="wide-only">{@me.name}<small>{@me.role.label}</small></span>
        </a>
        <button class="ghost small" on.click={Server.sign_out("/")}>"Sign out"</button>
      </div>
    </header>
    <main class="flow">children()</main>
  </div>
}

view TeamNav(is_lead: Bool) {
  <nav>
    <NavLink section="complaints"><Icon name={icons.inbox}/>"Complaints"</NavLink>
    <NavLink section="mismatches"><Icon name={icons.equal_not}/>"Mismatches"</NavLink>
    <NavLink section="promotions"><Icon name={icons.tags}/>"Promotions"</NavLink>
    if is_lead {
      <NavLink section="payouts"><Icon name={icons.banknote}/>"Payouts"</NavLink>
    }
    <NavLink section="people"><Icon name={icons.users}/>"People"</NavLink>
    <NavLink section="reports"><Icon name={icons.shopping_basket}/>"My reports"</NavLink>
  </nav>
}

view NavLink(section: Str, children: view()) {
  <a href="/{section}" aria-current={if router.segments().first() == section { "page" }}>
    children()
  </a>
}
