// The panels that float over the picture.
import icons { Icon }
import ./camera
import ./rules/kinds { Kind }
import ./stage { Speed }
import ./tools { Brush, BrushSize, Tool }

pub view LedgerPanel() {
  <div class="panel ledger folds">
    <dl aria-label="Where the chocolates are">
      <Figure class="total" label="made" count={stage.ledger.made}/>
      <Figure class="part" label="on belts" count={stage.ledger.on_belts}/>
      <Figure class="part" label="in hand" count={stage.ledger.in_hands}/>
      <Figure class="part" label="in boxes" count={stage.ledger.on_lines}/>
      <Figure class="part" label="on display" count={stage.ledger.on_display}/>
      <Figure class="part" label="shipped" count={stage.ledger.shipped}/>
      <Figure class="part" label="melted" count={stage.ledger.melted}/>
      <Figure class="arms" label="arms" count={stage.arm_count}/>
      <Figure class="gaps" label="gaps" count={stage.ledger.gaps}/>
    </dl>
    <ReportButton/>
  </div>
}

view ReportButton() {
  <button class="ghost" aria-expanded={stage.shows_report} on.click={stage.toggle_report()}>
    "Report"
  </button>
}

// This only shows in a small window, where the figures and their Report button are folded away.
pub view MorePanel() {
  <div class="panel more">
    <ReportButton/>
    <IconButton label="More" aria-expanded={stage.is_unfolded} on.click={stage.toggle_fold()}>
      <Icon name={icons.ellipsis}/>
    </IconButton>
  </div>
}

view Figure(label: Str, count: Int, ...div) {
  <div ...><dt>{label}</dt><dd>{count.with_commas()}</dd></div>
}

pub view ToolPanel() {
  <div class="panel tools" role="group" aria-label="Tools">
    for tool in Tool.all {
      <button class="ghost" aria-pressed={stage.tool == tool} on.click={stage.choose_tool(tool)}>
        match tool {
          :look => <Icon name={icons.eye}/>
          :arms => <Icon name={icons.drafting_compass}/>
          :reverse => <Icon name={icons.arrow_left_right}/>
          :reroute => <Icon name={icons.shuffle}/>
          :paint => <Icon name={icons.paintbrush}/>
          :hoppers => <Icon name={icons.funnel}/>
        }
        {tool.label}
      </button>
    }
  </div>
}

pub view BrushPanel() {
  <div class="panel brushes" role="group" aria-label="Brush">
    for kind in Kind.all {
      <BrushButton label={kind.label} brush={Brush { ..stage.brush, kind }}>
        <Swatch kind={kind}/>
      </BrushButton>
    }
    <BrushButton label="Wipe paint off" brush={Brush { ..stage.brush, kind: none }}>
      <Icon name={icons.eraser}/>
    </BrushButton>
    for size in BrushSize.all {
      <BrushButton label={size.label} brush={Brush { ..stage.brush, size }}>
        <span class="swatch" style.width="{5 + Int(size) * 5}px"></span>
      </BrushButton>
    }
  </div>
}

pub view Swatch(kind: Kind) {
  <span
    class="swatch"
    style.background-color="rgb({kind.color >> 16} {(kind.color >> 8) & 255} {kind.color & 255})"
  ></span>
}

view BrushButton(label: Str, brush: Brush, children: view()) {
  <IconButton
    label={label}
    aria-pressed={stage.brush == brush}
    on.click={stage.choose_brush(brush)}
  >
    children()
  </IconButton>
}

pub view HopperPanel() {
  <div class="panel hopper" role="group" aria-label="Hopper">
    <div>
      <IconButton label="Previous hopper" on.click={stage.step_hopper(-1)}>
        <Icon name={icons.chevron_up}/>
      </IconButton>
      <strong aria-live="polite">"Hopper {stage.hopper + 1}"</strong>
      <IconButton label="Next hopper" on.click={stage.step_hopper(1)}>
        <Icon name={icons.chevron_down}/>
      </IconButton>
    </div>
    <div>
      <button
        class="ghost"
        aria-pressed={stage.chosen_recipe.is_melting}
        data-tip="Melt the kinds that aren't in the recipe"
        on.click={stage.adjust_hopper(:toggle_melt)}
      >
        "Melt"
      </button>
      <button
        class="ghost"
        data-tip="Give all eight hoppers this recipe and Melt"
        on.click={stage.adjust_hopper(:give_to_all)}
      >
        "Give to all"
      </button>
    </div>
    <div role="group" aria-label="Recipe">
      for kind in Kind.all {
        <IconButton
          label={kind.label}
          aria-pressed={stage.chosen_recipe.has(kind)}
          on.click={stage.adjust_hopper(:toggle(kind))}
        >
          <Swatch kind={kind}/>
        </IconButton>
      }
      <IconButton label="No kinds" on.click={stage.adjust_hopper(:set_every_kind(false))}>
        <Icon name={icons.ban}/>
      </IconButton>
      <IconButton label="Every kind" on.click={stage.adjust_hopper(:set_every_kind(true))}>
        <Icon name={icons.check_check}/>
      </IconButton>
    </div>
  </div>
}

view IconButton(label: Str, children: view(), ...button) {
  <button class="ghost icon" aria-label={label} data-tip={label} ...>children()</button>
}

pub view CameraPanel() {
  <div class="panel" role="group" aria-label="Camera">
    <button class="ghost" aria-pressed={stage.is_touring} on.click={stage.toggle_tour()}>
      "Tour"
    </button>
    <button class="ghost" on.click={stage.show_belts()}>"Belts"</button>
    <button class="ghost" on.click={stage.show(camera.display)}>"Display"</button>
    <button class="ghost" on.click={stage.show(camera.everything)}>"All"</button>
  </div>
}

pub view SpeedPanel() {
  <div class="panel" role="group" aria-label="Speed">
    <button
      class="ghost icon"
      aria-label={if stage.is_paused { "Play" } else { "Pause" }}
      on.click={stage.toggle_pause()}
    >
      <Icon name={if stage.is_paused { icons.play } else { icons.pause }}/>
    </button>
    for speed in Speed.all {
      <button class="ghost" aria-pressed={stage.speed == speed} on.click={stage.set_speed(speed)}>
        {speed.label}
      </button>
    }
  </div>
}
