// The line under the picture. It says how to use the tool, or where the last stroke went.
import ./sketch

pub view Hint() {
  <div class="hint">
    <p role="status">
      if sketch.meeting is some(meeting) {
        name = sketch.scene.name_of(meeting.neighbor)
        if meeting.has_joined {
          "That mark joined {name}."
        } else {
          "That mark stands apart from {name}."
        }
      } else {
        {sketch.brush.tool.hint}
      }
    </p>
    if sketch.meeting is some(meeting) {
      <button class="small" on.click={sketch.overrule()}>
        if meeting.has_joined { "Keep it apart" } else { "Join them" }
      </button>
    }
  </div>
}
