// The tool that's in hand, and the strokes that it makes.
import ../rules/brush { Area, Brush, Cell, Stroke }
import ../rules/place { ClassId }
import ../rules/room { Room }
import ./moving
import ./store

pub table Tool | label: Str  | hint: Str {
  checks       | "Checkered" | "Drag across the benches to alternate classes like a chessboard."
  stripes      | "Striped"   | "Drag across the benches to give each column its own class."
  solid        | "Single"    | "Click a seat, or drag across several, to give them one class."
  erase        | "Erase"     | "Click or drag to take the paint off seats."
  broken       | "Broken"    | "Click a seat that can't be used. Click it again when it's mended."
  near_door    | "Near door" | "Mark the seats that students with access needs should get first."
  move         | "Move"      | "Click a student, and then their new seat. Anyone who's there swaps with them."
}

pub var tool = Tool.checks

// The single brush has one class, and the two patterns share a list of them.
var single: List<ClassId> = []
var mixture: List<ClassId> = []

pub live pattern_classes = still_there(@mixture, store.exam.classes.keys(), 2)
live single_class = still_there(@single, store.exam.classes.keys(), 1)

// The classes on the brush.
pub live classes = if @tool == :solid { @single_class } else { @pattern_classes }
pub live uses_classes = @tool is :solid | :stripes | :checks

// Until classes are picked, or if they've all been removed, a brush holds the exam's first ones.
fn still_there(picked: [ClassId], all: [ClassId], usual_count: Size) -> List<ClassId> {
  kept = picked.filter(id => all.has(id))
  if kept.is_empty() { all[..min(usual_count, all.size)] } else { kept }
}

pub fn choose_tool(next: Tool) {
  cancel()
  @tool = next
}

// Adds a class to the pattern or takes it out, though the last one stays.
pub fn pick_class(id: ClassId) {
  if @tool == :solid {
    @single = [id]
  } else if not @classes.has(id) {
    @mixture = @classes + [id]
  } else if @classes.size > 1 {
    @mixture = @classes.filter(other => other != id)
  }
}

pub fn shift_pattern() {
  if @classes.size > 1 { @mixture = @classes[1..] + @classes[..1] }
}

// A stroke that begins on a marked seat takes that mark off.
fn brush_from(room: Room, cell: Cell) -> Brush? {
  marks = room.grid[cell.row][cell.column]
  match @tool {
    :solid => :paint(:solid, @classes)
    :stripes => :paint(:stripes, @classes)
    :checks => :paint(:checks, @classes)
    :erase => :erase
    :broken => :broken(not marks.is_broken)
    :near_door => :near_door(not marks.is_near_door)
    :move => none
  }
}

pub fn begin_stroke(room: Room, cell: Cell) {
  brush = brush_from(room, cell) else return
  store.preview(Stroke { room: room.id, area: Area { from: cell, to: cell }, brush })
}

pub fn extend_stroke(to: Cell) {
  stroke = store.stroke else return
  if stroke.area.to != to {
    store.preview(Stroke { ..stroke, area: Area { ..stroke.area, to } })
  }
}

pub fn finish_stroke() {
  stroke = copy (store.stroke else return)
  store.change(exam => exam = stroke.applied_to(exam))
}

// Drops a stroke or a move that's under way.
pub fn cancel() {
  store.preview(none)
  moving.hold(none)
}

pub fn paint(room: Room, area: Area) {
  begin_stroke(room, area.from)
  extend_stroke(area.to)
  finish_stroke()
}
