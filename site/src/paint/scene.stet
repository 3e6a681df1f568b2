// Everything that's drawn over the snow, from the bottom layer to the top.
import ../field { Field }
import ../grid { Grid }
import ../rings { Ring }
import ../stage { Stage }
import ./grid as grid_painter { paint_grid }
import ./keys { paint_keys, paint_letters, paint_puffs }
import ./pen { Pen }
import ./rings as rings_painter { paint_rings }
import ./robin { paint_robin }
import ./ruler { paint_ruler }
import ./tags { paint_tags }
import ./trails { paint_trails }

// `bold` is the index of the track that stands out. That's the chosen one, except while the robin
// hops along a word that was just accepted.
pub data Scene { stage: Stage, field: Field, bold: Int, rings: List<Ring>, grid: Grid? }

pub fn paint_scene(pen: Pen, scene: Scene, seconds: F64) {
  Scene { stage, field, bold, rings, grid } = scene
  track = field.tracks[bold]
  if grid is some(shown) { paint_grid(pen, shown, stage.camera.size) }
  paint_keys(pen, stage, field)
  paint_trails(pen, stage.camera, field, bold)
  paint_letters(pen, stage, if track.answer is none { track.trail.visible() } else { "" })
  paint_rings(pen, stage.camera, rings)
  if not field.is_solved() { paint_ruler(pen, stage.camera) }
  paint_tags(pen, stage.camera, field, bold)
  paint_puffs(pen, stage)
  if stage.robin() is some(pose) { paint_robin(pen, stage.camera, pose, seconds) }
}
