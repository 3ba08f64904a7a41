// The tools, and a line that says how to use the chosen one or what it just did.
import icons { Icon }
import ../night
import ../rules/helium { Setting }
import ../rules/readings { grams_text }
import ../tools { Tool }
import ./badges { Tray }

pub view Toolbox() {
  <section class="toolbox" aria-label="Tools">
    <div class="tools">
      for tool in Tool.all {
        <button
          class="plain"
          aria-pressed={tools.tool == tool}
          aria-keyshortcuts="{Int(tool) + 1}"
          on.click={tools.choose(tool)}
        >
          match tool {
            :bat => <Icon name={icons.hand}/>
            :tie => <Icon name={icons.link}/>
            :snip => <Icon name={icons.scissors}/>
            :badge => <Icon name={icons.id_card}/>
            :helium => <Icon name={icons.gauge}/>
          }
          {tool.label}
        </button>
      }
    </div>
    if tools.tool == :badge { <Tray/> }
    if tools.tool == :helium { <Valve/> }
    <p role="status" class.notice={tools.notice is not none}>
      <span>{tools.notice else tools.tool.hint}</span>
    </p>
  </section>
}

view Valve() {
  <div class="valve">
    <div class="segmented" role="group" aria-label="Kind of puff">
      for setting in Setting.all {
        <button aria-pressed={tools.setting == setting} on.click={tools.choose_setting(setting)}>
          {setting.label}
        </button>
      }
    </div>
    <span class="tank-figure">
      <strong>{grams_text(night.room.tank_grams())}</strong>
      " in the tank"
    </span>
  </div>
}
