// The panels that float over the picture.
import icons { Icon }
import ./camera
import ./controls { Speed }
import ./figures
import ./rules/kinds { Kind }
import ./tools { Brush, BrushSize, Tool }
import ./touches
import ./viewport

pub view LedgerPanel() {
  <div class="panel ledger folds">
    <dl aria-label="Where the chocolates are">
      <Figure class="total" label="made" count={figures.ledger.made}/>
      <Figure class="part" label="on belts" count={figures.ledger.on_belts}/>
      <Figure class="part" label="in hand" count={figures.ledger.in_hands}/>
      <Figure class="part" label="in boxes" count={figures.ledger.on_lines}/>
      <Figure class="part" label="on display" count={figures.ledger.on_display}/>
      <Figure class="part" label="shipped" count={figures.ledger.shipped}/>
      <Figure class="part" label="melted" count={figures.ledger.melted}/>
      <Figure class="arms" label="arms" count={figures.arm_count}/>
      <Figure class="gaps" label="gaps" count={figures.ledger.gaps}/>
    </dl>
    <ReportButton/>
  </div>
}

view ReportButton() {
  <button
    class="ghost"
    aria-expanded={controls.shows_report}
    on.click={controls.toggle_drawer(:report)}
  >
    "Report"
  </button>
}

// This only shows in a small window, where the figures and their Report button are folded away.
pub view MorePanel() {
  <div class="panel more">
    <ReportButton/>
    <IconButton
      label="More"
      aria-expanded={controls.is_unfolded}
      on.click={controls.toggle_drawer(:more)}
    >
      <Icon name={icons.ellipsis}/>
    </IconButton>
  </div>
}

view Figure(label: Str, count: Int, ...div) {
  <div ...><dt>{label}</dt><dd>{count.with_commas()}</dd></div>
}

pub view ToolPanel() {
  <div class="panel tools" role="group" aria-label="Tools">
    for tool in Tool.all {
      <button
        class="ghost"
        aria-pressed={controls.tool == tool}
        on.click={controls.choose_tool(tool)}
      >
        match tool {
          :look => <Icon name={icons.eye}/>
          :arms => <Icon name={icons.drafting_compass}/>
          :reverse => <Icon name={icons.arrow_left_right}/>
          :reroute => <Icon name={icons.shuffle}/>
          :paint => <Icon name={icons.paintbrush}/>
          :hoppers => <Icon name={icons.funnel}/>
        }
        {tool.label}
      </button>
    }
  </div>
}

pub view BrushPanel() {
  <div class="panel brushes" role="group" aria-label="Brush">
    for kind in Kind.all {
      <BrushButton label={kind.label} brush={Brush { ..controls.brush, kind }}>
        <Swatch kind={kind}/>
      </BrushButton>
    }
    <BrushButton label="Wipe paint off" brush={Brush { ..controls.brush, kind: none }}>
      <Icon name={icons.eraser}/>
    </BrushButton>
    for size in BrushSize.all {
      <BrushButton label={size.label} brush={Brush { ..controls.brush, size }}>
        <span class="swatch" style.width="{5 + Int(size) * 5}px"></span>
      </BrushButton>
    }
  </div>
}

pub view Swatch(kind: Kind) {
  <span
    class="swatch"
    style.background-color="rgb({kind.color >> 16} {(kind.color >> 8) & 255} {kind.color & 255})"
  ></span>
}

view BrushButton(label: Str, brush: Brush, children: view()) {
  <IconButton
    label={label}
    aria-pressed={controls.brush == brush}
    on.click={controls.choose_brush(brush)}
  >
    children()
  </IconButton>
}

pub view HopperPanel() {
  live recipe = figures.recipes[controls.hopper]

  <div class="panel hopper" role="group" aria-label="Hopper">
    <div>
      <IconButton label="Previous hopper" on.click={controls.step_hopper(-1)}>
        <Icon name={icons.chevron_up}/>
      </IconButton>
      <strong aria-live="polite">"Hopper {controls.hopper + 1}"</strong>
      <IconButton label="Next hopper" on.click={controls.step_hopper(1)}>
        <Icon name={icons.chevron_down}/>
      </IconButton>
    </div>
    <div>
      <button
        class="ghost"
        aria-pressed={@recipe.is_melting}
        data-tip="Melt the kinds that aren't in the recipe"
        on.click={touches.adjust_hopper(:toggle_melt)}
      >
        "Melt"
      </button>
      <button
        class="ghost"
        data-tip="Give all eight hoppers this recipe and Melt"
        on.click={touches.adjust_hopper(:give_to_all)}
      >
        "Give to all"
      </button>
    </div>
    <div role="group" aria-label="Recipe">
      for kind in Kind.all {
        <IconButton
          label={kind.label}
          aria-pressed={@recipe.has(kind)}
          on.click={touches.adjust_hopper(:toggle(kind))}
        >
          <Swatch kind={kind}/>
        </IconButton>
      }
      <IconButton label="No kinds" on.click={touches.adjust_hopper(:set_every_kind(false))}>
        <Icon name={icons.ban}/>
      </IconButton>
      <IconButton label="Every kind" on.click={touches.adjust_hopper(:set_every_kind(true))}>
        <Icon name={icons.check_check}/>
      </IconButton>
    </div>
  </div>
}

view IconButton(label: Str, children: view(), ...button) {
  <button class="ghost icon" aria-label={label} data-tip={label} ...>children()</button>
}

pub view CameraPanel() {
  <div class="panel" role="group" aria-label="Camera">
    <button class="ghost" aria-pressed={viewport.is_touring} on.click={controls.toggle_tour()}>
      "Tour"
    </button>
    <button class="ghost" on.click={controls.show_belts()}>"Belts"</button>
    <button class="ghost" on.click={controls.show(camera.display)}>"Display"</button>
    <button class="ghost" on.click={controls.show(camera.everything)}>"All"</button>
  </div>
}

pub view SpeedPanel() {
  <div class="panel" role="group" aria-label="Speed">
    <button
      class="ghost icon"
      aria-label={if controls.is_paused { "Play" } else { "Pause" }}
      on.click={controls.toggle_pause()}
    >
      <Icon name={if controls.is_paused { icons.play } else { icons.pause }}/>
    </button>
    for speed in Speed.all {
      <button
        class="ghost"
        aria-pressed={controls.speed == speed}
        on.click={controls.set_speed(speed)}
      >
        {speed.label}
      </button>
    }
  </div>
}
