// The pup, what it's doing, and the buttons that look after it.
import icons { Icon }
import ./journal { Care }
import ./pup { Pup }
import ./scene { Scene }
import ./story
import ./words

table verb(care: Care) -> Str {
  :meal    => "Feed"
  :walk    => "Walk"
  :bedtime => "Tuck in"
}

pub view Den(name: Str, pup: Pup, on.give: Care, tools: view(), children: view()) {
  <section class="den panel" aria-label="The den">
    <Scene name={name} pup={pup}/>
    <div class="tools">tools()</div>
    <div class="story">
      <h2>"{name} {story.headline(pup.activity)}"</h2>
      <p>{story.reason(pup)}</p>
    </div>
    <div class="cares">
      for care in Care.all {
        <CareButton care={care} pup={pup} on.click={on.give(care)}/>
      }
    </div>
    children()
  </section>
}

view CareButton(care: Care, pup: Pup, on.click) {
  <button
    class="plain care {care.name}"
    class.wanted={pup.awaited?.care == care}
    aria-label={verb(care)}
    aria-describedby="last-{care.name}"
    on.click={on.click()}
  >
    <CareIcon care={care}/>
    <b>{verb(care)}</b>
    <small id="last-{care.name}">
      if pup.visits.last_where(visit => visit.care == care) is some(last) {
        {words.ago(pup.now - last.at)}
      } else {
        "not yet"
      }
    </small>
  </button>
}

pub view CareIcon(care: Care) {
  <span class="care-icon {care.name}">
    match care {
      :meal => <Icon name={icons.bone}/>
      :walk => <Icon name={icons.paw_print}/>
      :bedtime => <Icon name={icons.moon}/>
    }
  </span>
}
