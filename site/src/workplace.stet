// The screen on which a shift is worked.
import icons { Icon }
import ./buttons { Button }
import ./game
import ./panel/manifest { Manifest }
import ./panel/panel { Controls }
import ./panel/tower { Tower }
import ./scene/overflow { Overflow }
import ./scene/scene { Scene }
import ./sound
import ./words

pub view Workplace() {
  task keep_sound_awake { sound.wake_at_each_press() }

  <div class="workplace">
    <Masthead/>
    <Tower shift={game.shift}/>
    <div class="stage">
      <Scene shift={game.shift} lever_setting={game.lever.setting()} chalk_mm={game.chalk_mm}/>
      <Overflow shift={game.shift}/>
      <p class="advice" role="status">{game.advice_line}</p>
    </div>
    <Controls/>
    <Manifest shift={game.shift}/>
    <p class="keys">
      <span><kbd>"↑ ↓"</kbd>" drive"</span>
      <span><kbd>"Shift"</kbd>" slow"</span>
      <span><kbd>"W S"</kbd>" inch"</span>
      <span><kbd>"Space"</kbd>" gate"</span>
    </p>
  </div>
}

view Masthead() {
  <header>
    <h1>
      <span class="wide-only">"Mind the Step"</span>
      <em>{game.job.title()}</em>
      if game.job is :full_house(number) { <small class="shift-number">"No. {number}"</small> }
    </h1>
    if game.job.is_full_house() {
      <p><small>"Delivered"</small><b class="served">"{game.shift.count_at(:delivered)}"</b></p>
      <p><small>"Stairs"</small><b class="stairs">"{game.shift.count_at(:took_stairs)}"</b></p>
    } else {
      <p>
        <small>"Guests"</small>
        <b class="served">"{game.shift.count_at(:delivered)} of {game.shift.guests.size}"</b>
      </p>
    }
    <p><small>"Tips"</small><b class="tips">{words.money(game.shift.book.cents())}</b></p>
    <div class="buttons">
      <Button
        class="ghost icon"
        aria-label="Sound"
        aria-pressed={sound.is_on}
        data-tip="Sound"
        data-tip-keys="M"
        on.press={sound.toggle()}
      >
        <Icon name={if sound.is_on { icons.volume_2 } else { icons.volume_x }}/>
      </Button>
      <Button
        class="ghost icon"
        aria-label="Pause"
        data-tip="Pause"
        data-tip-keys="Esc"
        on.press={game.pause()}
      >
        <Icon name={icons.pause}/>
      </Button>
    </div>
  </header>
}
