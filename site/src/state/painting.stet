// The tool that's in hand, and the strokes that it makes.
import ../rules/brush { Area, Brush, Cell, Stroke }
import ../rules/place { PaperId }
import ../rules/room { Room }
import ./moving
import ./store

pub table Tool | label: Str  | hint: Str {
  checks       | "Checkered" | "Drag across the benches to alternate papers like a chessboard."
  stripes      | "Striped"   | "Drag across the benches to give each column its own paper."
  solid        | "Single"    | "Click a seat, or drag across several, to give them one paper."
  erase        | "Erase"     | "Click or drag to take the paint off seats."
  broken       | "Broken"    | "Click a seat that can't be used. Click it again when it's mended."
  near_door    | "Near door" | "Mark the seats that students with access needs should get first."
  move         | "Move"      | "Click a student, and then their new seat. Anyone who's there swaps with them."
}

pub var tool = Tool.checks

// The single brush has one paper, and the two patterns share a list of them.
var single: List<PaperId> = []
var mixture: List<PaperId> = []

pub live pattern_papers = still_there(@mixture, store.exam.papers.keys(), 2)
live single_paper = still_there(@single, store.exam.papers.keys(), 1)

// The papers on the brush.
pub live papers = if @tool == :solid { @single_paper } else { @pattern_papers }
pub live uses_papers = @tool is :solid | :stripes | :checks

// Until papers are picked, or if they've all been removed, a brush holds the exam's first ones.
fn still_there(picked: [PaperId], all: [PaperId], usual_count: Size) -> List<PaperId> {
  kept = picked.filter(id => all.has(id))
  if kept.is_empty() { all[..min(usual_count, all.size)] } else { kept }
}

pub fn choose_tool(next: Tool) {
  cancel()
  @tool = next
}

// Adds a paper to the pattern or takes it out, though the last one stays.
pub fn pick_paper(id: PaperId) {
  if @tool == :solid {
    @single = [id]
  } else if not @papers.has(id) {
    @mixture = @papers + [id]
  } else if @papers.size > 1 {
    @mixture = @papers.filter(other => other != id)
  }
}

pub fn shift_pattern() {
  if @papers.size > 1 { @mixture = @papers[1..] + @papers[..1] }
}

// A stroke that begins on a marked seat takes that mark off.
fn brush_from(room: Room, cell: Cell) -> Brush? {
  marks = room.grid[cell.row][cell.column]
  match @tool {
    :solid => :paint(:solid, @papers)
    :stripes => :paint(:stripes, @papers)
    :checks => :paint(:checks, @papers)
    :erase => :erase
    :broken => :broken(not marks.is_broken)
    :near_door => :near_door(not marks.is_near_door)
    :move => none
  }
}

pub fn begin_stroke(room: Room, cell: Cell) {
  brush = brush_from(room, cell) else return
  store.preview(Stroke { room: room.id, area: Area { from: cell, to: cell }, brush })
}

pub fn extend_stroke(to: Cell) {
  stroke = store.stroke else return
  if stroke.area.to != to {
    store.preview(Stroke { ..stroke, area: Area { ..stroke.area, to } })
  }
}

pub fn finish_stroke() {
  stroke = copy (store.stroke else return)
  store.change(exam => exam = stroke.applied_to(exam))
}

// Drops a stroke or a move that's under way.
pub fn cancel() {
  store.preview(none)
  moving.hold(none)
}

pub fn paint(room: Room, area: Area) {
  begin_stroke(room, area.from)
  extend_stroke(area.to)
  finish_stroke()
}
