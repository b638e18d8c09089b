import icons { Icon }
import ../edits
import ../keys
import ../rules/brushes { Brush }
import ../screen

table tip_for(brush: Brush) -> Str {
  :sound  => "Holds gauge and surface"
  :worn   => "Not failed, but doesn't count as sound"
  :failed => "Broken, rotten or won't hold a spike"
  :curve  => "Drag to mark a curve. Start on one to rub it out"
  :joint  => "Click the tie nearest a rail joint. Click again to remove it"
  :locked => "Can't be replaced, as under a crossing. Start on one to unlock"
  :pin    => "Put a worn or failed tie on the list. Start on a pin to unpin"
}

pub view Toolbar() {
  <div class="toolbar">
    <div class="brushes" role="group" aria-label="Brush">
      for brush in Brush.all {
        <button
          aria-pressed={brush == screen.brush}
          data-tip={tip_for(brush)}
          on.click={screen.choose_brush(brush)}
        >
          <span class="swatch for-{brush.name}"></span>
          {brush.label}
        </button>
      }
    </div>
    <button
      class="icon look"
      aria-label="Inspect"
      aria-pressed={screen.brush is none}
      data-tip="Pick a tie without painting it"
      on.click={screen.choose_brush(none)}
    >
      <Icon name={icons.mouse_pointer_2}/>
    </button>
    <button
      class="ghost icon"
      aria-label="Undo"
      data-tip="Undo"
      disabled={not edits.can_undo}
      on.click={keys.run(:undo)}
    >
      <Icon name={icons.undo_2}/>
    </button>
    <button
      class="ghost icon"
      aria-label="Redo"
      data-tip="Redo"
      disabled={not edits.can_redo}
      on.click={keys.run(:redo)}
    >
      <Icon name={icons.redo_2}/>
    </button>
    <div class="segmented" role="group" aria-label="Show the track">
      <button aria-pressed={not screen.shows_after} on.click={screen.show_after(false)}>
        "As found"
      </button>
      <button aria-pressed={screen.shows_after} on.click={screen.show_after(true)}>
        "After the work"
      </button>
    </div>
  </div>
}
