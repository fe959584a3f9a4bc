// The brushes, and the classes that can be put on them.
import icons { Icon }
import ../rules/brush { Pattern, whole }
import ../rules/room { Room }
import ../state/painting { Tool }
import ../state/store
import ./move_tray { MoveTray }

pub view Toolbox(room: Room) {
  <div class="toolbox">
    <div class="tools" role="group" aria-label="Tools">
      for tool in Tool.all {
        <button
          class="plain tool"
          aria-pressed={painting.tool == tool}
          data-tip={tool.hint}
          on.click={painting.choose_tool(tool)}
        >
          <ToolIcon tool={tool}/>
          {tool.label}
        </button>
      }
    </div>
    <div class="tray">
      match painting.tool {
        :checks | :stripes | :solid => <ClassPicker/>
        :erase | :broken | :near_door => <p class="tool-hint">{painting.tool.hint}</p>
        :move => <MoveTray/>
      }
      if painting.uses_classes or painting.tool == :erase {
        <button class="small end" on.click={painting.paint(room, whole(room))}>
          if painting.uses_classes { "Paint whole room" } else { "Erase whole room" }
        </button>
      }
    </div>
    if painting.tool == :stripes and store.exam.rule.reach != :sideways { <StripesNote/> }
  </div>
}

view StripesNote() {
  <p class="note">
    "Stripes put the same class one behind another, which your rule counts as a clash. "
    <button class="link" on.click={store.change(exam => exam.rule.reach = :sideways)}>
      "Count only side by side"
    </button>
  </p>
}

view ToolIcon(tool: Tool) {
  match tool {
    :checks => <Swatch pattern={:checks}/>
    :stripes => <Swatch pattern={:stripes}/>
    :solid => <Icon name={icons.paintbrush}/>
    :erase => <Icon name={icons.eraser}/>
    :broken => <Icon name={icons.square_x}/>
    :near_door => <Icon name={icons.door_open}/>
    :move => <Icon name={icons.hand}/>
  }
}

// A few seats as this pattern would paint them.
view Swatch(pattern: Pattern) {
  <svg class="swatch" viewBox="0 0 4 4" aria-hidden="true">
    for row in 0..4 {
      for column in 0..4 {
        id = pattern.class_at(painting.pattern_classes, row, column) else continue
        <rect
          x={column}
          y={row}
          width="1"
          height="1"
          data-color={store.exam.classes.get(id)?.color}
        />
      }
    }
  </svg>
}

view ClassPicker() {
  <div class="picker" role="group" aria-label="Classes on the brush">
    for _, class in store.exam.classes key class.id {
      <button
        class="plain class-chip"
        data-color={class.color}
        data-tip={class.name}
        aria-pressed={painting.classes.has(class.id)}
        on.click={painting.pick_class(class.id)}
      >
        if painting.classes.has(class.id) { <Icon name={icons.check}/> }
        {class.code}
      </button>
    }
    if painting.classes.size > 1 {
      <button
        class="ghost small icon"
        aria-label="Start the pattern with the next class"
        data-tip="Start the pattern with the next class"
        on.click={painting.shift_pattern()}
      >
        <Icon name={icons.arrow_left_right}/>
      </button>
    }
    if store.exam.classes.is_empty() { <span class="muted">"Add a class to paint with."</span> }
  </div>
}
