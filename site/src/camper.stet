// The camper watches from under the tree. A big twang knocks their hat off.
import ./camp
import ./campsite { ground }
import ./ringing

type Mood = watching | proud | startled

live mood: Mood = if ringing.twangs.any(twang => twang.noise() is :twang | :spectacular) {
  :startled
} else if camp.tent.is_at_rest() and camp.tent.is_in_shape() and not camp.panels.is_empty() {
  :proud
} else {
  :watching
}

pub view Camper() {
  <g class="camper is-{@mood.name}" transform="translate(84 {ground})" aria-hidden="true">
    <path class="legs" d="M-6-36-7-5M6-36 7-5"/>
    <path class="boots" d="M-8-3h6M6-3h7"/>
    <rect class="pack" x="-26" y="-72" width="20" height="34" rx="7"/>
    <g transform="translate(9 -64)"><path class="arm far" d="M0 0V24"/></g>
    <rect class="coat" x="-13" y="-72" width="26" height="42" rx="10"/>
    <g transform="translate(-8 -64)"><path class="arm near" d="M0 0V24"/></g>
    <circle class="face" cx="1" cy="-85" r="14"/>
    <path class="eyes" d="M2-87v1M10-87v1"/>
    if @mood == :startled {
      <circle class="gasp" cx="6" cy="-78" r="3"/>
    } else {
      <path class="smile" d="M2-80q4 4 8 0"/>
    }
    <g transform="translate(0 -94)"><path class="hat" d="M-21 2-12-4-9-16H10L13-4 22 2Z"/></g>
  </g>
}
