// The pup, what it's doing, and the buttons that look after it.
import icons { Icon }
import ./journal { Care }
import ./pup { Pup }
import ./scene { Scene }
import ./story
import ./voice
import ./words

table verb(care: Care) -> Str {
  :meal    => "Feed"
  :walk    => "Walk"
  :bedtime => "Tuck in"
}

pub view Den(name: Str, pup: Pup, on.give: Care, on.pet, tools: view(), children: view()) {
  action enjoy_petting() {
    skip if running

    await sleep(1500ms)
  }

  // This counts even while it's enjoying the last pet, since a howl may have begun in between.
  fn pet() {
    on.pet()
    enjoy_petting()
  }

  task howl_aloud {
    run while pup.activity == :howling

    voice.howl()
  }

  <section class="den panel" aria-label="The den">
    <Scene name={name} pup={pup} is_petted={enjoy_petting.running} on.pet={pet()}/>
    <div class="tools">
      <button class="icon" aria-label="Pet {name}" data-tip="Pet" on.click={pet()}>
        <Icon name={icons.heart}/>
      </button>
      <SoundButton/>
      tools()
    </div>
    <div class="story">
      <h2>"{name} {story.headline(pup.activity)}"</h2>
      <p>{story.reason(pup)}</p>
    </div>
    <div class="cares">
      for care in Care.all {
        <CareButton care={care} pup={pup} on.click={on.give(care)}/>
      }
    </div>
    children()
  </section>
}

view SoundButton() {
  <button
    class="icon"
    aria-label="Howl out loud"
    data-tip="Howl out loud"
    aria-pressed={voice.is_on}
    on.click={voice.toggle()}
  >
    <Icon name={if voice.is_on { icons.volume_2 } else { icons.volume_x }}/>
  </button>
}

view CareButton(care: Care, pup: Pup, on.click) {
  <button
    class="plain care {care.name}"
    class.wanted={pup.awaited?.care == care}
    aria-label={verb(care)}
    aria-describedby="last-{care.name}"
    on.click={on.click()}
  >
    <CareIcon care={care}/>
    <b>{verb(care)}</b>
    <small id="last-{care.name}">
      if pup.visits.last_where(visit => visit.care == care) is some(last) {
        {words.ago(last.at, pup.now)}
      } else {
        "not yet"
      }
    </small>
  </button>
}

pub view CareIcon(care: Care) {
  <span class="care-icon {care.name}">
    match care {
      :meal => <Icon name={icons.bone}/>
      :walk => <Icon name={icons.paw_print}/>
      :bedtime => <Icon name={icons.moon}/>
    }
  </span>
}
