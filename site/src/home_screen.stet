import router
import ../../src/account
import ./shell { Shell }

// Sends each person on to where their work is.
view HomeScreen() at "/" in Shell {
  live me = await Server.account.me()

  task go_on {
    router.replace(if @me.is_team { "/complaints" } else { "/reports" })
  }
}
