// The tools, and a line that says how to use the chosen one or what it just did.
import icons { Icon }
import ../tools { Tool }
import ./badges { Tray }

pub view Toolbox() {
  <section aria-label="Tools">
    <div class="tools">
      for tool in Tool.all {
        <button
          class="plain"
          aria-pressed={tools.tool == tool}
          aria-keyshortcuts="{Int(tool) + 1}"
          on.click={tools.choose(tool)}
        >
          match tool {
            :bat => <Icon name={icons.hand}/>
            :tie => <Icon name={icons.link}/>
            :snip => <Icon name={icons.scissors}/>
            :badge => <Icon name={icons.id_card}/>
          }
          {tool.label}
        </button>
      }
    </div>
    if tools.tool == :badge { <Tray/> }
    <p role="status" class.notice={tools.notice is not none}>{tools.notice else tools.tool.hint}</p>
  </section>
}
