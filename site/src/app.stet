// A game in which a unicyclist with no brakes crosses a rope by throwing things.
import ./clock
import ./contents { Contents }
import ./game
import ./pictures { Handwriting }
import ./stage { Stage }
import ./tray { Tray }

task play {
  game.resume()
  await clock.run()
}

view Page() {
  <main class="light">
    <header>
      <h1><Handwriting text="The Professor Only Rolls Downhill"/></h1>
      <Contents/>
    </header>
    <Stage/>
    <footer>
      <Tray/>
      <button on.click={stage.start(game.crossing)}>"Start over"</button>
    </footer>
  </main>
}
