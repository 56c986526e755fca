view Page() {
  <main class="flow">
    <h1>"Everyone in the Slideshow"</h1>
  </main>
}
