// The page's title, and the buttons that open its dialogs.
import icons { Icon }
import ./threads { Threads }

type Opened = nothing | threads

pub view Masthead() {
  var opened = Opened.nothing

  <header class="masthead">
    <h1>"Needles on a Hidden Thread"</h1>
    <button class="ghost" aria-label="Threads" on.click={@opened = :threads}>
      <Icon name={icons.spool}/><span class="wide-only">"Threads"</span>
    </button>
  </header>
  match @opened {
    :nothing => {}
    :threads => <Threads on.close={@opened = :nothing}/>
  }
}
