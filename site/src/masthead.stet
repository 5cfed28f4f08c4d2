// The top of the page: its title, the day that's being played, and the dialogs.
import icons { Icon }
import locale
import widgets/dialog
import ./collection { Collection }
import ./game
import ./help { Manual }
import ./sound

pub view Masthead() {
  var is_album_open = false
  var is_help_open = false
  live sound_label = if sound.is_muted { "Turn sound on" } else { "Turn sound off" }

  <header class="masthead">
    <h1>"Tear Along the " <em>"Perforations"</em></h1>
    <div class="tools">
      <Calendar/>
      <button class="ghost" on.click={@is_album_open = true}>
        <Icon name={icons.book_open}/>"Album"
      </button>
      <button
        class="ghost icon"
        aria-label="How to play"
        data-tip="How to play"
        on.click={@is_help_open = true}
      >
        <Icon name={icons.circle_question_mark}/>
      </button>
      <button
        class="ghost icon"
        aria-label={@sound_label}
        data-tip={@sound_label}
        on.click={sound.toggle()}
      >
        <Icon name={if sound.is_muted { icons.volume_x } else { icons.volume_2 }}/>
      </button>
    </div>
  </header>
  if @is_help_open {
    <Booklet title="How to play" on.close={@is_help_open = false}><Manual/></Booklet>
  }
  if @is_album_open {
    <Booklet title="Your album" on.close={@is_album_open = false}><Collection/></Booklet>
  }
}

view Calendar() {
  <div class="calendar" role="group" aria-label="Day">
    <button
      class="ghost icon"
      aria-label="Day before"
      data-tip="Day before"
      on.click={game.go_by_days(-1)}
    >
      <Icon name={icons.chevron_left}/>
    </button>
    <span class="date" aria-live="polite">{locale.date(game.date)}</span>
    <button
      class="ghost icon"
      aria-label="Day after"
      data-tip="Day after"
      disabled={game.date >= game.today}
      on.click={game.go_by_days(1)}
    >
      <Icon name={icons.chevron_right}/>
    </button>
  </div>
}

view Booklet(title: Str, children: view(), on.close) {
  <dialog.Dialog class="booklet" aria-label={title} on.close={on.close()}>
    <header>
      <h2>{title}</h2>
      <button class="ghost icon" aria-label="Close" on.click={on.close()}>
        <Icon name={icons.x}/>
      </button>
    </header>
    children()
  </dialog.Dialog>
}
