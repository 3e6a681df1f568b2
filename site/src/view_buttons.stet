// The buttons that move the view. They lie in a corner of the field that the camera keeps clear.
import icons { Icon }
import ./enter
import ./game
import ./looking
import ./viewpoint { Change, buttons_for, turn_step }

const wait_before_repeating = 400ms
const time_between_repeats = 60ms

pub view ViewButtons() {
  <div class="view-buttons" role="group" aria-label="View">
    for button in buttons_for(game.puzzle) {
      match button {
        :turn_left => <TurnButton label="Turn left" icon={icons.rotate_ccw} degrees={-turn_step}/>
        :turn_right => <TurnButton label="Turn right" icon={icons.rotate_cw} degrees={turn_step}/>
        :upright => <ViewButton
          label="Upright"
          icon={icons.keyboard}
          disabled={not game.is_angle_known}
          on.click={press(:upright, event)}
        />
        :closer => <ViewButton
          label="Closer"
          icon={icons.zoom_in}
          disabled={looking.viewpoint.is_closest()}
          on.click={press(:closer, event)}
        />
        :further => <ViewButton
          label="Further"
          icon={icons.zoom_out}
          disabled={looking.viewpoint.is_whole()}
          on.click={press(:further, event)}
        />
      }
    }
  </div>
}

fn press(change: Change, event: PointerEvent) {
  looking.move(change)
  is_now_disabled = match change {
    :closer => looking.viewpoint.is_closest()
    :further => looking.viewpoint.is_whole()
    else => false
  }

  enter.focus_word_unless_tabbed(event, is_now_disabled: is_now_disabled)
}

view TurnButton(label: Str, icon: icons.Drawing, degrees: Int) {
  var is_held = false
  var has_repeated = false

  task repeat {
    run while @is_held

    await sleep(wait_before_repeating)
    @has_repeated = true
    enter.focus_word()
    loop {
      looking.move(:turn(degrees))
      await sleep(time_between_repeats)
    }
  }

  // A button that's let go in another window is never reported.
  task let_go {
    run while @is_held

    await Window.wait_for(["blur"])
    @is_held = false
  }

  <ViewButton
    label={label}
    icon={icon}
    on.pointerdown={
      @is_held = event.button == 0
      @has_repeated = false
    }
    on.pointerup={@is_held = false}
    on.pointercancel={@is_held = false}
    on.pointerleave={@is_held = false}
    on.contextmenu.prevent={}
    on.click={
      ends_a_hold = @has_repeated and enter.is_by_pointer(event)
      if not ends_a_hold { looking.move(:turn(degrees)) }
      enter.focus_word_unless_tabbed(event)
      @has_repeated = false
    }
    on.keydown={
      if event.repeat and event.key is "Enter" | " " {
        event.prevent_default()
        looking.move(:turn(degrees))
      }
    }
  />
}

// A tooltip in its usual place would cover the next button.
view ViewButton(label: Str, icon: icons.Drawing, ...button) {
  <button class="plain" aria-label={label} data-tip={label} data-tip-side="left" ...>
    <Icon name={icon}/>
  </button>
}
