// The screen for one shot: the field, and the panel that goes with it.
import ./aim { Aim }
import ./kick { Spot }
import ./playback { playback }
import ./round { Kind }
import ./shot { Shot }
import ./stage { Prompt, Scene }
import ./wall { Wall, focus_wall }

// The children go at the top of the panel that's beside the field. `other_way` is offered along
// with the button that moves on.
pub view Attempt(
  shot: Shot,
  kind: Kind,
  next_label: Str,
  is_warm_up: Bool = false,
  children: view(),
  other_way: view() = view() {},
  on.mark: Spot,
  on.next,
) {
  var aim = Aim()

  live played = playback(shot, kind, on.mark: hand_in(value))
  live ring = @aim.ring()
  live can_mark = @played.stage == :aiming and @ring is not none

  fn hand_in(spot: Spot) {
    on.mark(spot)
    focus_wall()  // The button may have had the focus, and it's now disabled.
  }

  fn go_on() {
    if @played.is_over { on.next() } else if @ring is some(spot) { @played.make_mark(spot) }
  }

  <div class="attempt" class.warm-up={is_warm_up}>
    <div class="about">children()</div>
    <Wall
      class="stage"
      class.aiming={@can_mark}
      shot={shot}
      played={@played}
      aim={edit @aim}
      on.go_on={go_on()}
    >
      <Scene shot={shot} stage={@played.stage} ball={@played.ball} ring={@played.mark else @ring}/>
    </Wall>
    <div class="prompt boxed">
      <Prompt shot={shot} stage={@played.stage}/>
      <button class="primary" disabled={not (@played.is_over or @can_mark)} on.click={go_on()}>
        if @played.is_over {
          {next_label}
        } else if kind == :blind {
          "Mark it"
        } else {
          "Let it out"
        }
      </button>
      if @played.is_over { other_way() }
    </div>
  </div>
}
