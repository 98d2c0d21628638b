view Page() {
  <main class="flow"><h1>"A Letter in the Rain"</h1></main>
}
