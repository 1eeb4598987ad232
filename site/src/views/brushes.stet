// The bar that a brush is picked from.
import icons { Icon }
import ../document
import ../painter { Brush }
import ./paint { Tag }

pub view Brushes() {
  <div class="brushes" role="group" aria-label="Brushes">
    for project in document.plan.projects {
      <BrushButton
        brush={:project(project.id)}
        class="paint-{project.color.name}"
        aria-label="Paint {project.name}"
      >
        <Tag project={project}/>
        <span class="project-name">{project.name}</span>
      </BrushButton>
    }
    <BrushButton
      brush={:time_off}
      data-tip="Mark leave, which projects won’t paint over"
      data-tip-keys="T"
    >
      <Icon name={icons.tree_palm}/>"Time off"
    </BrushButton>
    <BrushButton brush={:eraser} data-tip="Clear paint and time off" data-tip-keys="E">
      <Icon name={icons.eraser}/>"Erase"
    </BrushButton>
    <BrushButton
      brush={:inspect}
      data-tip="Tap cells and scroll without painting"
      data-tip-keys="I"
    >
      <Icon name={icons.mouse_pointer_2}/>"Inspect"
    </BrushButton>
    <label
      class="splitting"
      data-tip="Add to a cell’s projects instead of replacing them"
      data-tip-keys="S"
    >
      <input
        type="checkbox"
        role="switch"
        checked={painter.is_splitting}
        on.change={painter.toggle_splitting()}
      />
      "Split cells"
    </label>
  </div>
}

view BrushButton(brush: Brush, children: view(), ...button) {
  <button
    type="button"
    class="brush"
    aria-pressed={painter.brush == brush}
    on.click={painter.choose(brush)}
    ...
  >
    children()
  </button>
}
