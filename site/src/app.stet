// A game in which a unicyclist with no brakes crosses a rope by throwing things.
import icons { Icon }
import widgets/tooltips
import ./commands
import ./contents { Contents }
import ./game
import ./help { Help }
import ./pictures { Handwriting }
import ./presses
import ./rules/crossings { briefing }
import ./sound
import ./stage { Stage }
import ./tray { Tray }

task open_notebook { game.resume() }

task close_notebook {
  loop {
    await Window.wait_for(["pagehide"])
    game.leave()
  }
}

view Page() {
  <main
    class="light"
    on.mount={presses.watch_clicks()}
    on.keydown={presses.key_down(event)}
    on.keyup={
      presses.key_up(event)
      sound.wake()
    }
    on.pointerdown={presses.pointer_down(event)}
    on.pointerup={
      presses.pointer_up(event)
      sound.wake()
    }
  >
    <header>
      <h1><Handwriting text="The Professor Only Rolls Downhill"/></h1>
      <Contents/>
    </header>
    <Stage/>
    <p class="briefing">
      <b>"{game.crossing.title}. "</b>{briefing(game.crossing)}
      <small>" Turn your phone sideways for a bigger page."</small>
    </p>
    <footer>
      <Tray/>
      <Tools/>
    </footer>
    if commands.is_help_open { <Help on.close={commands.close_help()}/> }
    <tooltips.Tooltips/>
  </main>
}

view Tools() {
  <div class="tools">
    <button on.click={commands.run(:start_over)}>
      if game.is_example { "My turn" } else { "Start over" }
    </button>
    <button on.click={commands.run(:show_example)}>"Show me"</button>
    <button
      class="icon"
      aria-label="Sound"
      data-tip="Sound"
      data-tip-keys="M"
      aria-pressed={sound.is_on}
      on.click={commands.run(:toggle_sound)}
    >
      <Icon name={if sound.is_on { icons.volume_2 } else { icons.volume_x }}/>
    </button>
    <button on.click={commands.run(:open_help)}>"Help"</button>
    // Skip keeps its place when it's not offered, so a second press can't land on another button.
    <presses.SkipPlace>
      <button disabled={not commands.is_skip_offered} on.click={commands.run(:skip)}>"Skip"</button>
    </presses.SkipPlace>
  </div>
}
