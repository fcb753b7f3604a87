// The dialog that explains the game.
import icons { Icon }
import widgets/dialog
import widgets/shortcuts
import ./challenge { max_par }
import ./keys

pub view Help() {
  var is_open = false

  <button class="help-button" aria-label="How it works" on.click={@is_open = true}>
    <Icon name={icons.circle_help}/>
    <span class="wide-only">"How it works"</span>
  </button>
  if @is_open {
    <dialog.Dialog class="help" aria-label="How it works" on.close={@is_open = false}>
      <h2 tabindex="-1" autofocus>"Crystals build themselves, but they're fussy"</h2>
      <p>
        "These atoms attract at a distance and repel up close. Nothing tells them to make rows. "
        "A slow atom sticks where it lands, right or wrong. A fast one heats the cluster and lets "
        "rows slip into place, but it may knock atoms out."
      </p>
      <ul class="legend">
        <Key swatch="hole" name="A hole">"is an empty spot that the crystal has grown around."</Key>
        <Key swatch="seam" name="A seam">
          "is where an atom's neighbors aren't a multiple of 60° apart."
        </Key>
        <Key swatch="original" name="A blue atom">"was there at the start."</Key>
        <Key swatch="fired" name="A pale green atom">"is one that you fired."</Key>
      </ul>
      <p>"Tap an atom or a hole, or hover over it, to see the neighbors that it was judged by."</p>
      <p>
        "Clear every hole and seam, and end with enough atoms. Do it within par for three stars. "
        "There's no luck: the same shot at the same cluster always has the same result, so undo, "
        "change one thing, and try again."
      </p>
      <h3>"Make a puzzle, and share it"</h3>
      <p>
        "“Make a puzzle” copies the crystal that's open into the workshop, where you can take atoms "
        "out, put them in, and set a goal. Try it, and solve it in {max_par} shots at most. Your "
        "shortest run is its par, unless you choose one in the “Par” field. Once you've solved it "
        "within par, you can copy its link."
      </p>
      <p>
        "The link holds the whole puzzle, so just send it. Whoever opens it finds it under “Shared "
        "puzzles” from then on, and sees your shots once they've solved it."
      </p>
      <div class="wide-only"><shortcuts.Sheet commands={keys.commands}/></div>
      <button class="primary" on.click={@is_open = false}>"Back to the lab"</button>
    </dialog.Dialog>
  }
}

view Key(swatch: HtmlName, name: Str, children: view()) {
  <li><span class="swatch {swatch}"></span><span><b>"{name} "</b>children()</span></li>
}
