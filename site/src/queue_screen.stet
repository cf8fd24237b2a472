import ./layout { Shell }

view QueueScreen() at "/" in Shell {
  <title>"Queue"</title>
  <main class="flow"><h1>"Queue"</h1><p class="empty">"Nothing has been ordered yet."</p></main>
}
