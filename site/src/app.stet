view Page() {
  <main class="flow"><h1>"Islands on a Fishing Line"</h1></main>
}
