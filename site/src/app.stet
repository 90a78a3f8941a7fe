// The page: the office floor, with the correspondence beside it.
import ./stage { Stage }

view Page() {
  <main class="dark">
    <section class="office"><Stage/></section>
  </main>
}
