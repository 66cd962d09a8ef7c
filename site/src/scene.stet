// Puts the cabin, the sky and the wolf together in one picture.
import ./cabin
import ./days { minute_of }
import ./pup { Pup }
import ./sky
import ./story

pub view Scene(name: Str, pup: Pup) {
  live darkness = sky.darkness(minute_of(pup.now))

  <svg
    class="scene"
    viewBox="0 0 800 430"
    role="img"
    aria-label="A log cabin. {name} {story.headline(pup.activity)}."
  >
    <cabin.Room/>
    <cabin.Door/>
    <cabin.Stove/>
    <cabin.Bed/>
    <rect width="800" height="430" fill="#1c1740" opacity={0.45 * @darkness}/>
    <cabin.PictureWindow><sky.Outdoors minute={minute_of(pup.now)}/></cabin.PictureWindow>
    <cabin.Fire darkness={@darkness}/>
    <g transform="translate(548 412)"><cabin.Bowl is_full={pup.activity == :eating}/></g>
  </svg>
}
