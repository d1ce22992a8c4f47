// The tools for the roof.
import icons { Icon }
import ../rules/shading { Shade }
import ../state/editing { Tool }
import ../state/viewing
import ./panel_tools { PanelTools }

pub view Toolbar() {
  <div class="toolbar">
    <div class="segmented" role="group" aria-label="Tool">
      for tool in Tool.all {
        <button aria-pressed={editing.tool == tool} on.click={editing.choose_tool(tool)}>
          <ToolIcon tool={tool}/>
          {tool.label}
        </button>
      }
    </div>
    if editing.tool == :panels { <PanelTools/> } else { <ShadeOptions/> }
  </div>
}

view ToolIcon(tool: Tool) {
  match tool {
    :rope => <Icon name={icons.slash}/>
    :brush => <Icon name={icons.brush}/>
    :erase => <Icon name={icons.eraser}/>
    :panels => <Icon name={icons.move}/>
  }
}

view ShadeOptions() {
  <div class="segmented" role="group" aria-label="Shade">
    for shade in [Shade.light, :medium, :deep] {
      <button
        aria-pressed={editing.shade == shade and editing.tool != :erase}
        data-tip="Blocks {100 - shade.lets_through}% of the light"
        on.click={editing.choose_shade(shade)}
      >
        <span class="swatch"><i style.opacity="{100 - shade.lets_through}%"></i></span>
        {shade.label}
      </button>
    }
  </div>
  <label>
    <input type="checkbox" checked={editing.is_wide} on.change={editing.toggle_wide()}/>"Wide"
  </label>
  <button
    class="ghost end"
    disabled={editing.plan.shadows_at(viewing.time).is_clear()}
    on.click={editing.clear_shade()}
  >
    "Clear {viewing.time.name}"
  </button>
}
