// What can be done with the whole sheet.
import browser
import icons { Icon }
import widgets/toasts
import ./commands
import ./easel

fn download() {
  document.element("canvas#paper").to_blob(blob => {
    if blob is some(png) {
      Files.download(File([png], "ink-painting.png", type: "image/png"))
    } else {
      toasts.show("This browser couldn't make the picture.", kind: :error)
    }
  })
}

pub view Toolbar() {
  <div class="tools">
    <button class="ghost" on.click={easel.watch_storm()}>
      <Icon name={icons.cloud_rain}/><span>"Watch a storm"</span>
    </button>
    <button class="ghost" disabled={not easel.can_undo} on.click={easel.send(:undo)}>
      <Icon name={icons.undo_2}/><span>"Undo"</span>
    </button>
    <button class="ghost" disabled={not easel.can_redo} on.click={easel.send(:redo)}>
      <Icon name={icons.redo_2}/><span>"Redo"</span>
    </button>
    <button class="ghost" on.click={easel.new_sheet()}>
      <Icon name={icons.file}/><span>"New sheet"</span>
    </button>
    <button class="ghost" on.click={download()}>
      <Icon name={icons.download}/><span>"Save"</span>
    </button>
    <button class="ghost" on.click={commands.open_help()}>
      <Icon name={icons.circle_help}/><span>"Help"</span>
    </button>
  </div>
}
