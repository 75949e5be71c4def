// What lies over the wall: clear places to touch the songs, and the labels of a stack of ancestors.
import shading { vec2 }
import ./labels
import ./mosaic/grid { Cell }
import ./mosaic/wall
import ./scene/ribbon { Ribbon, flying_near }
import ./scene/stack { Row, Stack }
import ./state/ancestry
import ./state/panel
import ./state/player
import ./state/sound

fn percent_across(columns: Int) -> F64 { F64(columns) * 100.0 / F64(grid.columns) }
fn percent_down(cell: Cell) -> F64 { F64(cell.center().y / wall.height * 100) }

fn song_flying_under(pointer: PointerEvent) -> Ribbon? {
  at = vec2(F32(pointer.x), F32(pointer.y)) * (wall.width / F32(pointer.width))
  flying_near(grid.cell_at(at), player.ribbons, player.seconds)
}

// A touch that misses the buttons may catch a tile in flight.
pub view Songs() {
  // It's caught as the finger comes down, since it has flown on by the time that lifts.
  var caught: Ribbon? = none

  <div
    class="songs"
    role="presentation"
    on.pointerdown={@caught = if event.target_is_self { song_flying_under(event) } else { none }}
    on.click={if event.target_is_self and @caught is some(sung) { ancestry.unroll(sung) }}
  >
    <SongButtons/>
  </div>
}

view SongButtons() {
  for ribbon in player.ribbons_in_air {
    beats = ribbon.telling.song.tiles.size
    <button
      id="song-{ribbon.id}"
      class="song plain"
      aria-label={labels.title(ribbon.telling)}
      data-tip={labels.title(ribbon.telling)}
      style.left="{percent_across(ribbon.lane.column - 1)}%"
      style.width="{percent_across(beats + 2)}%"
      style.top="{percent_down(ribbon.lane.moved(beats / 2, 0))}%"
      on.click={ancestry.unroll(ribbon)}
    ></button>
  }
}

pub view Ancestors(shown: Stack) {
  <div class="backdrop" role="presentation" on.click={panel.close_by(event)}></div>
  <ol class="ancestors" aria-label="Ancestors" tabindex="-1">
    for i, row in shown.rows key i {
      <Ancestor row={row} beats={shown.beats} is_sounding={sound.sounding_row == i}/>
    }
  </ol>
}

view Ancestor(row: Row, beats: Int, is_sounding: Bool) {
  (before, after) = (row.cell.moved(-1, 0), row.cell.moved(beats, 0))

  <li class.sounding={is_sounding}>
    match row.entry {
      :version(version) => {
        <span
          class="who"
          style.left="{percent_across(before.column)}%"
          style.top="{percent_down(before)}%"
        >
          {labels.who_and_when(player.tale.chronicle, version)}
        </span>
        <span
          class="what"
          style.left="{percent_across(after.column + 1)}%"
          style.top="{percent_down(after)}%"
        >
          {labels.what_changed(player.tale.chronicle, version)}
          if version.times > 1 { <small>" · sung {version.times} times"</small> }
        </span>
      }
      :later_fold(count) => <Fold
        row={row}
        label={count.with_noun("later version", "later versions")}
        step={-1}
      />
      :earlier_fold(count) => <Fold
        row={row}
        label={count.with_noun("earlier version", "earlier versions")}
        step={1}
      />
    }
  </li>
}

view Fold(row: Row, label: Str, step: Int) {
  <button
    class="fold link"
    style.left="{stack.fold_middle * 100.0}%"
    style.top="{percent_down(Cell { ..row.cell, column: grid.columns / 2 })}%"
    on.click={ancestry.turn_page(step)}
  >
    "{label}…"
  </button>
}
