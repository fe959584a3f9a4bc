// The brushes, and the papers that can be put on them.
import icons { Icon }
import ../rules/brush { Pattern, whole }
import ../rules/room { Room }
import ../state/painting { Tool }
import ../state/store
import ./move_tray { MoveTray }

pub view Toolbox(room: Room) {
  <div class="toolbox">
    <div class="tools" role="group" aria-label="Tools">
      for tool in Tool.all {
        <button
          class="plain tool"
          aria-pressed={painting.tool == tool}
          data-tip={tool.hint}
          on.click={painting.choose_tool(tool)}
        >
          <ToolIcon tool={tool}/>
          {tool.label}
        </button>
      }
    </div>
    <div class="tray">
      match painting.tool {
        :checks | :stripes | :solid => <PaperPicker/>
        :erase | :broken | :near_door => <p class="tool-hint">{painting.tool.hint}</p>
        :move => <MoveTray/>
      }
      if painting.uses_papers or painting.tool == :erase {
        <button class="small end" on.click={painting.paint(room, whole(room))}>
          if painting.uses_papers { "Paint whole room" } else { "Erase whole room" }
        </button>
      }
    </div>
    if painting.tool == :stripes and store.exam.rule.reach != :sideways { <StripesNote/> }
  </div>
}

view StripesNote() {
  <p class="note">
    "Stripes put the same paper one behind another, which your rule counts as a clash. "
    <button class="link" on.click={store.change(exam => exam.rule.reach = :sideways)}>
      "Count only side by side"
    </button>
  </p>
}

view ToolIcon(tool: Tool) {
  match tool {
    :checks => <Swatch pattern={:checks}/>
    :stripes => <Swatch pattern={:stripes}/>
    :solid => <Icon name={icons.paintbrush}/>
    :erase => <Icon name={icons.eraser}/>
    :broken => <Icon name={icons.square_x}/>
    :near_door => <Icon name={icons.door_open}/>
    :move => <Icon name={icons.hand}/>
  }
}

// A few seats as this pattern would paint them.
view Swatch(pattern: Pattern) {
  <svg class="swatch" viewBox="0 0 4 4" aria-hidden="true">
    for row in 0..4 {
      for column in 0..4 {
        id = pattern.paper_at(painting.pattern_papers, row, column) else continue
        <rect
          x={column}
          y={row}
          width="1"
          height="1"
          data-color={store.exam.papers.get(id)?.color}
        />
      }
    }
  </svg>
}

view PaperPicker() {
  <div class="picker" role="group" aria-label="Papers on the brush">
    for _, paper in store.exam.papers key paper.id {
      <button
        class="plain paper-chip"
        data-color={paper.color}
        data-tip={paper.name}
        aria-pressed={painting.papers.has(paper.id)}
        on.click={painting.pick_paper(paper.id)}
      >
        if painting.papers.has(paper.id) { <Icon name={icons.check}/> }
        {paper.code}
      </button>
    }
    if painting.papers.size > 1 {
      <button
        class="ghost small icon"
        aria-label="Start the pattern with the next paper"
        data-tip="Start the pattern with the next paper"
        on.click={painting.shift_pattern()}
      >
        <Icon name={icons.arrow_left_right}/>
      </button>
    }
    if store.exam.papers.is_empty() { <span class="muted">"Add a paper to paint with."</span> }
  </div>
}
