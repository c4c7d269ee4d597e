// A game in which a unicyclist with no brakes crosses a rope by throwing things.
import ./stage { Stage }

view Page() {
  <main class="light">
    <h1>"The Professor Only Rolls Downhill"</h1>
    <Stage/>
  </main>
}
