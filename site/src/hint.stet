// The line under the picture. It says how to use the tool, or where the last stroke went.
import ./rules/likeness
import ./sample/sample
import ./state/history
import ./state/pointer
import ./state/sketch

pub view Hint() {
  live is_first_look = pointer.brush.tool == :pen
    and not history.can_undo
    and likeness.are_alike(sketch.scene, sample.venice())

  <div class="hint">
    <p role="status">
      if pointer.meeting is some(meeting) {
        name = sketch.scene.name_of(meeting.neighbor)
        if meeting.has_joined {
          "That mark joined {name}."
        } else {
          "That mark stands apart from {name}."
        }
      } else if @is_first_look {
        "Draw anything on the water. Or choose Move, and drag the gondola."
      } else {
        {pointer.brush.tool.hint}
      }
    </p>
    if pointer.meeting is some(meeting) {
      <button class="small" on.click={pointer.overrule()}>
        if meeting.has_joined { "Keep it apart" } else { "Join them" }
      </button>
    }
  </div>
}
