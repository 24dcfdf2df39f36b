// The change that the outline is previewing, if there is one.
import ./mover
import ./rules/grid { CellKind }
import ./tidying
import ./workspace

pub live org = match workspace.activity {
  :tidying(_) => tidying.previewed.outcome
  :moving(_) => mover.outcome
  else => workspace.org
}

// The kinds of cell that the legend has to explain.
pub live marks: List<CellKind> = match workspace.activity {
  :tidying(_) => [:written, :removed, :changed]
  :moving(_) => [:own, :changed, :written]
  else => [:own, :inherited]
}
