// The first screen.
import ./shell { Shell }

view BoardScreen() at "/" in Shell {
  <h1>"Surplus board"</h1>
  <p class="empty">"Nothing is on offer yet."</p>
}
