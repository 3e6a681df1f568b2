// A dialog that explains the game, with the same marks that are drawn in the field.
import browser
import icons { Icon }
import widgets/dialog
import widgets/shortcuts
import ./commands { commands }
import ./paint/pen { fresh_pen }
import ./paint/prints { paint_print, paint_wing_marks }
import ./vector { Vector }

table Sample | name_shown: Str | meaning: Str {
  print      | "A print"       | "lies on the key for one letter."
  deep_print | "A deep print"  | "is a doubled letter."
  wing_marks | "Wing marks"    | "end a trail early. +2 means two letters are missing."
}

pub view Help(on.close) {
  <dialog.Dialog class="dark help" aria-label="How to play" on.close={on.close()}>
    <header>
      <h2>"How to play"</h2>
      <button class="ghost icon" aria-label="Close" on.click={on.close()}>
        <Icon name={icons.x}/>
      </button>
    </header>
    <p>
      "A robin has hopped out some words on a giant keyboard, and snow hides everything but its tracks. Work out each word from the direction and length of its hops. The morning's title is a clue."
    </p>
    <ul class="legend">
      for sample in Sample.all {
        <li>
          <canvas aria-hidden="true" on.mount={keep_sample_painted(element, sample)}></canvas>
          <span><strong>{sample.name_shown}</strong>" {sample.meaning}"</span>
        </li>
      }
    </ul>
    <p>
      "As you type, rings show where your letters would hop, starting from the first print. A broken ring isn't exactly on the print with its letter's number, however close it looks. Press Enter when every ring is whole. Any word in the game's list that fits is accepted, and sweeps its keys clear."
    </p>
    <p>
      "From the sixth morning on, the keyboard is turned to an unknown angle. Until a key is uncovered, your rings turn to follow the first hop."
    </p>
    <p>
      "On those mornings you can turn the view, with "
      <ButtonName icon={icons.rotate_ccw} name="Turn left"/>
      " and "
      <ButtonName icon={icons.rotate_cw} name="Turn right"/>
      " or by dragging round the middle of the field. Hold a button to keep turning. Once a key is uncovered, "
      <ButtonName icon={icons.keyboard} name="Upright"/>
      " lays the keyboard like the keypad. Each morning keeps its turn until fresh snow."
    </p>
    <p>
      "On any morning, "
      <ButtonName icon={icons.zoom_in} name="Closer"/>
      " and "
      <ButtonName icon={icons.zoom_out} name="Further"/>
      " make the field up to three times its size and back, as does the wheel or a pinch. While you're closer, a drag slides the view, and so does Shift with an arrow key. A hint or an accepted word brings the whole field back. Looking never costs a star."
    </p>
    <p>
      <ButtonName icon={icons.grid_3x3} name="Grid"/>
      " shows or hides squares of one key each, to count the hops by from the chosen trail's first print, and lines them up with the keys once one is uncovered."
    </p>
    <shortcuts.Sheet commands={commands}/>
  </dialog.Dialog>
}

view ButtonName(icon: icons.Drawing, name: Str) {
  <strong class="tool"><Icon name={icon}/>{name}</strong>
}

// The browser gives a canvas back blank after its graphics restart.
fn keep_sample_painted(canvas: HTMLCanvasElement, sample: Sample) {
  paint_sample(canvas, sample)
  canvas.on_contextrestored(_ => paint_sample(canvas, sample))
}

fn paint_sample(canvas: HTMLCanvasElement, sample: Sample) {
  pen = fresh_pen(canvas, Vector { x: 120.0, y: 80.0 }) else return
  pen.translate(60.0, 40.0)
  pen.rotate((-90.0).to_radians())
  if sample == :wing_marks {
    pen.scale(0.65, 0.65)
    paint_wing_marks(pen)
  } else {
    pen.scale(0.85, 0.85)
  }

  paint_print(pen, sample == :deep_print)
}
