// The bar along the top of the page.
import icons { Icon }
import uploads
import widgets/menus
import ../desk
import ../files
import ../rules/examples { Example }
import ../rules/group { Group }
import ../rules/study { Study }

pub view Toolbar() {
  <header class="masthead">
    <h1><img src="/seal.svg" alt=""/><span>"Who Owns How Much"</span></h1>
    <menus.Menu class="ghost">
      view label() { "Examples" }
      for example in Example.all {
        <menus.MenuItem
          aria-label={example.title}
          on.click={desk.replace_with(example.study(), "Opened the example.")}
        >
          <span class="example">{example.title} <small>{example.lesson}</small></span>
        </menus.MenuItem>
      }
    </menus.Menu>
    <button
      class="ghost"
      aria-label="New group"
      on.click={desk.replace_with(Study(Group()), "Began a new group.")}
    >
      <Icon name={icons.file_plus}/> <span class="wide-only">"New"</span>
    </button>
    <uploads.FileButton
      class="ghost"
      aria-label="Open a CSV file"
      accept=".csv,text/csv"
      multiple={false}
      on.files={for file in value { files.open(file) }}
    >
      <Icon name={icons.folder_open}/> <span class="wide-only">"Open CSV"</span>
    </uploads.FileButton>
    <button class="ghost" aria-label="Download as CSV" on.click={files.download()}>
      <Icon name={icons.download}/> <span class="wide-only">"Download"</span>
    </button>
    <button
      class="ghost icon"
      aria-label="Undo"
      data-tip="Undo"
      disabled={not desk.can_undo}
      on.click={desk.retrace(:undo)}
    >
      <Icon name={icons.undo_2}/>
    </button>
    <button
      class="ghost icon"
      aria-label="Redo"
      data-tip="Redo"
      disabled={not desk.can_redo}
      on.click={desk.retrace(:redo)}
    >
      <Icon name={icons.redo_2}/>
    </button>
  </header>
}
