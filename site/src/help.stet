// How to play.
import widgets/shortcuts
import ./commands
import ./pictures { Apparatus, Handwriting }
import ./presses
import ./rules/equipment { Kind }
import ./rules/remarks { graceful_speed }
import ./rules/unicycle { gentle_speed, speed_text }

pub view Help(on.close) {
  <presses.Dialog label="How to play" on.close={on.close()}>
    <h2><Handwriting text="Method"/></h2>
    <ul>
      <Point kind={:anvil}>
        "He has no pedals and no brakes. Weight ahead of him tips the rope forward, and weight behind tips it back."
      </Point>
      <Point kind={:microscope}>
        "Point, press and let go to throw, or use the arrow keys and Space. Time slows while you hold on. To change your mind, press Escape or let go off the paper."
      </Point>
      <Point kind={:globe}>
        "The dots allow for the wind. Each throw kicks him the other way, and each miss lifts the balloons toward the spikes."
      </Point>
      <Point kind={:flask}>
        "Green dots land aboard, and red ones mean a miss or a knock on the head. Amber ones land aboard too, but cost you something that's in the air or waiting to spring."
      </Point>
      <Point kind={:kettle}>
        "Kettles, magnets and geese catch on the rope, and weigh on it until he scoops them up."
      </Point>
      <Point kind={:ice}>
        "Ice loses 1 kg each half second after your first throw, wherever it is. Letting it melt away costs no mark, unless it's in the air."
      </Point>
      <Point kind={:jack_in_the_box}>
        "Four seconds after the jack-in-the-box lands in a basket, it springs at the other one, just once. Hollow dots show where it will go."
      </Point>
      <Point kind={:thesis}>
        "Reach the far basket at {speed_text(gentle_speed)} or less. For an A+, make that {speed_text(graceful_speed)}, with nothing lost or still in the air."
      </Point>
    </ul>
    <shortcuts.Sheet commands={commands.all} class="wide-only"/>
    <div class="closing">
      <button class="primary" on.click={on.close()}>"Back to the experiment"</button>
    </div>
  </presses.Dialog>
}

view Point(kind: Kind, children: view()) {
  <li><Apparatus kind={kind}/><p>children()</p></li>
}
