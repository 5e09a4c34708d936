import ../desk
import ../rules/house { Direction }

pub view DirectionChoice() {
  <div class="choices" role="group" aria-label="Direction of the walk">
    <span class="caption">"Direction of the walk"</span>
    for direction in Direction.all {
      <button
        aria-pressed={desk.form.direction == direction}
        on.click={desk.write(:set_direction(direction))}
      >
        {direction.label}
      </button>
    }
  </div>
}
