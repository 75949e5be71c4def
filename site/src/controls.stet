import icons { Icon }
import ./composer
import ./labels
import ./narrator
import ./rules/calendar
import ./scene/ribbon { Ribbon }
import ./state/address
import ./state/ancestry
import ./state/draft
import ./state/panel
import ./state/player
import ./state/sound

pub view Narration() {
  live caption = narrator.caption(player.tale.chronicle, player.today, player.seconds)
  live news = narrator.news(player.tale.chronicle, player.today, player.seconds)
  live notice = address.notice(player.tale, player.day)

  <div class="words">
    <p class="caption">{@caption}</p>
    if @notice is some(notice) {
      <p class="aside" role="alert">{notice}</p>
    } else {
      <p class="aside">{@news else ""}</p>
    }
  </div>
}

pub view Controls() {
  <div class="controls">
    <button
      class="icon"
      aria-label={if player.is_playing { "Pause" } else { "Play" }}
      on.click={player.toggle_playing()}
    >
      <Icon name={if player.is_playing { icons.pause } else { icons.play }}/>
    </button>
    <div class="years">
      <span>"Year 1"</span>
      <input
        type="range"
        aria-label="Years"
        aria-valuetext={narrator.date(player.day)}
        min="0"
        max={player.horizon}
        value={player.day}
        on.input={player.skip_to(value)}
      />
      <span>"{calendar.year(player.horizon)}"</span>
    </div>
    <button aria-pressed={player.is_hurried} on.click={player.toggle_hurry()}>
      <Icon name={icons.fast_forward}/>"Hurry"
    </button>
    <button aria-pressed={sound.is_on} on.click={sound.toggle()}>
      <Icon name={if sound.is_on { icons.volume_2 } else { icons.volume_x }}/>"Sound"
    </button>
    <button id="whistle" data-tip={composer.lateness} on.click={draft.begin()}>
      <Icon name={icons.music}/>"Whistle"
    </button>
  </div>
}

// This takes the place of the narration and the controls while a song's ancestors are showing.
pub view AboutSong(sung: Ribbon) {
  live is_reciting = sound.sounding_row is not none

  <div class="words">
    <p class="caption">{labels.title(sung.telling)}</p>
    <p class="aside">{labels.summary(player.tale.chronicle, sung.id)}</p>
  </div>
  <div class="controls">
    <button on.click={if @is_reciting { sound.hush() } else { ancestry.hear() }}>
      <Icon name={if @is_reciting { icons.square } else { icons.volume_2 }}/>
      if @is_reciting {
        "Stop"
      } else if sung.telling.retelling is none {
        "Hear it"
      } else {
        "Hear it change"
      }
    </button>
    <button autofocus on.click={panel.close_by(event)}>
      <Icon name={icons.x}/>"Back to the gully"
    </button>
  </div>
}
