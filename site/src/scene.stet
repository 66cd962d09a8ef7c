// Puts the cabin, the sky and the wolf together in one picture.
import ./cabin
import ./days { minute_of }
import ./journal { Care }
import ./pup { Activity, Pup }
import ./sky
import ./story
import ./wolf { Wolf }

// Where the wolf stands. It leaves for a walk, and comes back, by the door.
table spot(activity: Activity) -> (Int, Int) {
  :waiting or :howling or :walking => (684, 346)
  :napping or :sleeping            => (156, 386)
  :playing                         => (400, 388)
  :eating                          => (490, 404)
}

pub view Scene(name: Str, pup: Pup, is_petted: Bool, on.pet) {
  live darkness = sky.darkness(minute_of(pup.now))

  <svg
    class="scene"
    viewBox="0 0 800 430"
    role="img"
    aria-label="A log cabin. {name} {story.headline(pup.activity)}."
  >
    <cabin.Room/>
    <cabin.Door/>
    <cabin.Stove/>
    <cabin.Bed/>
    <rect class="shade" width="800" height="430" fill="#4a4596" opacity={0.7 * @darkness}/>
    <cabin.PictureWindow>
      <sky.Outdoors minute={minute_of(pup.now)}/>
      if pup.activity == :walking {
        <g transform="translate(335 224) scale({0.55 * pup.size()})">
          <g class="roaming"><Wolf activity={:walking} is_petted={is_petted}/></g>
        </g>
      }
    </cabin.PictureWindow>
    <cabin.Fire darkness={@darkness}/>
    (x, y) = spot(pup.activity)
    <g class="spot" style.translate="{x}px {y}px" role="presentation" on.click={on.pet()}>
      if pup.activity != :walking {
        <g transform="scale({pup.size()})">
          <Wolf activity={pup.activity} is_petted={is_petted}/>
        </g>
      }
    </g>
    <Belongings activity={pup.activity} wanted={pup.awaited?.care}/>
  </svg>
}

// The pup brings whatever it's hoping to use to the door.
view Belongings(activity: Activity, wanted: Care?) {
  <g class="bowl" class.fetched={wanted == :meal}><cabin.Bowl is_full={activity == :eating}/></g>
  <g class="leash" class.fetched={wanted == :walk}>
    if activity != :walking { <cabin.Leash/> }
  </g>
  <g class="lamb" class.fetched={wanted == :bedtime}><cabin.ToyLamb/></g>
  <g transform="translate(296 414)"><g class.bouncing={activity == :playing}><cabin.Ball/></g></g>
}
