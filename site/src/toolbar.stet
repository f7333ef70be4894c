// What can be done with the whole sheet.
import browser
import icons { Icon }
import widgets/toasts
import ./commands
import ./easel

fn download() {
  document.element("canvas#paper").to_blob(blob => {
    if blob is some(png) {
      Files.download(File([png], "ink-painting.png", type: "image/png"))
    } else {
      toasts.show("This browser couldn't make the picture.", kind: :error)
    }
  })
}

pub view Toolbar() {
  <div class="tools">
    <Tool label="Watch a storm" icon={icons.cloud_rain} on.click={easel.watch_storm()}/>
    <Tool
      label="Undo"
      icon={icons.undo_2}
      disabled={not easel.can_undo}
      on.click={easel.send(:undo)}
    />
    <Tool
      label="Redo"
      icon={icons.redo_2}
      disabled={not easel.can_redo}
      on.click={easel.send(:redo)}
    />
    <Tool
      label="New sheet"
      icon={icons.file}
      disabled={easel.is_painting_covered}
      on.click={easel.new_sheet()}
    />
    <Tool label="Save" icon={icons.download} on.click={download()}/>
    <Tool label="Help" icon={icons.circle_help} on.click={commands.open_help()}/>
  </div>
}

view Tool(label: Str, icon: icons.Drawing, ...button) {
  <button class="ghost" data-tip={label} ...><Icon name={icon}/><span>{label}</span></button>
}
