import ./stage { Stage }

view Page() {
  <main class="game"><Stage/></main>
}
