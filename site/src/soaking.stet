// The button that soaks to the end. A mouse needs it right beside the seat, and a finger needs it
// well away, where no tap at the seat can land on it.
import icons { Icon }
import ./controls
import ./game
import ./rules/bank { button_radius }
import ./rules/grid
import ./rules/swimming { staying_distance }
import ./sides

pub live is_on_bank = game.can_soak and not controls.is_touching

live seat_place = game.untouched.best_seat_place()
live button_place = bank.button_place(game.untouched.pool, @seat_place)

pub fn is_reaching_for_button(event: PointerEvent) -> Bool {
  @is_on_bank
    and not event.touch
    and bank.is_on_way(controls.place_of(event), @seat_place, @button_place)
}

fn is_at_seat(event: PointerEvent) -> Bool {
  controls.place_of(event).distance_to(@seat_place) <= staying_distance
}

pub view BankButton() {
  // A browser gives a button the taps that nearly hit it, even one that was meant for the seat.
  var was_pressed_at_seat = false

  <div class="over-pool" on.pointerdown={@was_pressed_at_seat = is_at_seat(event)}>
    <button
      class="primary soak"
      style.left="{100.0 * @button_place.x / grid.width}%"
      style.top="{100.0 * @button_place.y / grid.height}%"
      style.width="{200.0 * button_radius / grid.width}%"
      on.click={
        is_by_key = event.click_count == 0
        if is_by_key or not @was_pressed_at_seat { game.soak() }
      }
    >
      "Soak to the end"
    </button>
  </div>
}

pub view FingerButton() {
  <button
    class="primary soak finger-button at-{sides.finger_button(game.untouched).name}"
    on.click={game.soak()}
  >
    <Icon name={icons.fast_forward}/>"Soak to the end"
  </button>
}
