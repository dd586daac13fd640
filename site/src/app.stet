import ./stage { Stage }

view Page() {
  <main class="app light">
    <section class="sky" aria-label="The sky"><Stage/></section>
  </main>
}
