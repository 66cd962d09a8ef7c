// The controls of the practice month, which only plays while they're showing.
import icons { Icon }
import ./days { day_length, hour }
import ./lifestyles { Lifestyle }
import ./month
import ./practice { Speed }
import ./words

pub view PracticePanel() {
  // Playing or winding the month can't change the saved pup.
  claim never uses Storage.set

  live day = "Day {practice.current.day_number()} of {month.length_in_days}"
  live moment = "{words.day_name(practice.pup.now)}, {words.time_of(practice.pup.now)}"

  task play {
    run while practice.is_playing

    loop {
      await sleep(practice.speed.pause)
      practice.advance()
    }
  }

  <section class="practice panel" aria-label="Practice controls">
    <div class="row">
      <Lifestyles/>
      <p class="blurb">{practice.current.lifestyle.blurb}</p>
    </div>
    <div class="row">
      <PlayButton/>
      <p class="date"><b>{@day}</b>" "<small>{@moment}</small></p>
      <input
        type="range"
        aria-label="Time in the month"
        aria-valuetext="{@day}, {@moment}"
        min="0"
        max={month.last_minute}
        value={Int(practice.current.elapsed)}
        on.pointerdown={practice.pause()}
        on.input={practice.wind_to(value)}
      />
      <Skips/>
      <Speeds/>
    </div>
  </section>
}

view Lifestyles() {
  <div class="segmented" role="group" aria-label="Who raises the pup">
    for lifestyle in Lifestyle.all {
      <button
        aria-pressed={lifestyle == practice.current.lifestyle}
        on.click={practice.begin(lifestyle)}
      >
        {lifestyle.title}
      </button>
    }
  </div>
}

view PlayButton() {
  <button
    class="primary play"
    on.click={if practice.is_playing { practice.pause() } else { practice.play() }}
  >
    if practice.is_playing {
      <Icon name={icons.pause}/>"Pause"
    } else if practice.current.is_over() {
      <Icon name={icons.rotate_ccw}/>"Again"
    } else {
      <Icon name={icons.play}/>"Play"
    }
  </button>
}

view Skips() {
  <div class="skips" role="group" aria-label="Skip ahead">
    for (minutes, label) in [(10, "+10 min"), (hour, "+1 hour"), (day_length, "+1 day")]
        key minutes {
      <button class="small" disabled={practice.current.is_over()} on.click={practice.skip(minutes)}>
        {label}
      </button>
    }
  </div>
}

view Speeds() {
  <div class="segmented" role="group" aria-label="Speed">
    for speed in Speed.all {
      <button aria-pressed={speed == practice.speed} on.click={practice.set_speed(speed)}>
        {speed.title}
      </button>
    }
  </div>
}
