import ./rules/geometry

view Page() {
  <main class="flow narrow"><h1>"Needles on a Hidden Thread"</h1></main>
}
