// How each stage of a passage is named and drawn.
import ../../src/clearance { Stage }

pub table label(stage: Stage) -> Str {
  :printable      => "Cleared"
  :with_relatives => "With relatives"
  :with_client    => "With the client"
  :needs_change   => "Change asked for"
}

// A dot in the stage's color, and its name.
pub view StageLabel(stage: Stage) {
  <span class="stage" data-stage={stage.name}>{label(stage)}</span>
}

// A block for each passage, in order.
pub view StageStrip(stages: List<Stage>) {
  <div class="strip" class.crowded={stages.size > 60} aria-hidden="true">
    for i, stage in stages key i {
      <span data-stage={stage.name} title={label(stage)}></span>
    }
  </div>
}
