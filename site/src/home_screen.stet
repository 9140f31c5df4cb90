// The first address sends each person on to the screen that they came for.
import router
import ../../src/account
import ./layout { Shell }

view HomeScreen() at "/" in Shell {
  live me = await Server.account.me()

  task go_on {
    if @me.role is :client { router.replace("/review") } else { router.replace("/couples") }
  }

  <p class="sr-only">"Welcome, {@me.name}"</p>
}
