// The page's title, and the buttons that open its dialogs.
import icons { Icon }
import ../game
import ../sound
import ./help { Help }
import ./ledger { Ledger }
import ./threads { Threads }

pub type Opened = nothing | threads | ledger | help

pub var opened = Opened.nothing

pub view Masthead() {
  <header class="masthead">
    <h1>"Needles on a Hidden Thread"</h1>
    <button class="ghost" aria-label="Threads" on.click={@opened = :threads}>
      <Icon name={icons.spool}/><span class="wide-only">"Threads"</span>
    </button>
    if game.card is none {
      <button class="ghost" aria-label="Ledger" on.click={@opened = :ledger}>
        <Icon name={icons.table}/><span class="wide-only">"Ledger"</span>
      </button>
    }
    <button class="ghost" aria-label="How it works" on.click={@opened = :help}>
      <Icon name={icons.circle_question_mark}/><span class="wide-only">"How it works"</span>
    </button>
    <button
      class="ghost icon"
      aria-label={if sound.is_on { "Mute" } else { "Unmute" }}
      on.click={sound.toggle()}
    >
      <Icon name={if sound.is_on { icons.volume_2 } else { icons.volume_x }}/>
    </button>
  </header>
  match @opened {
    :nothing => {}
    :ledger => <Ledger
      readings={game.round.readings}
      ending={game.outcome}
      on.close={@opened = :nothing}
    />
    :help => <Help on.close={@opened = :nothing}/>
    :threads => <Threads on.close={@opened = :nothing}/>
  }
}
