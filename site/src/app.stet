// A game in which a unicyclist with no brakes crosses a rope by throwing things.
import icons { Icon }
import ./clock
import ./contents { Contents }
import ./game
import ./pictures { Handwriting }
import ./sound
import ./stage { Stage }
import ./tray { Tray }

task play {
  game.resume()
  await clock.run()
}

view Page() {
  <main class="light">
    <header>
      <h1><Handwriting text="The Professor Only Rolls Downhill"/></h1>
      <Contents/>
    </header>
    <Stage/>
    <footer>
      <Tray/>
      <Tools/>
    </footer>
  </main>
}

view Tools() {
  <div class="tools">
    <button on.click={stage.start(game.crossing)}>
      if game.is_example { "My turn" } else { "Start over" }
    </button>
    <button on.click={stage.start(game.crossing, as_example: true)}>"Show me"</button>
    <button
      class="icon"
      aria-label="Sound"
      title="Sound"
      aria-pressed={sound.is_on}
      on.click={sound.toggle()}
    >
      <Icon name={if sound.is_on { icons.volume_2 } else { icons.volume_x }}/>
    </button>
  </div>
}
